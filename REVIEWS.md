# Reviews

## 2027-01-09, after "Let me stir it myself"
I read the code and its claims, and drove the built page in Chromium with a mouse, keys and emulated
touch. I tried drags that end on the toolbar or under the field guide, moves that the browser joins
into one event, keys from the controls, the ticket's case 4 through the page, and "Next mix-up" in
four windows at both ends of the zoom and on twelve sideways phones. I also ran 12,000 years of
stirring, food and changing oxygen, and stirred and cored a full basin (434 MB, and no slower, with
drawing off). Nothing panicked. I read every grain's label around four presses, at both walls, the
surface and the dashed line, and the stick's proved rules held. I had no real GPU or phone.

README.md called it proved that unstirred mud never misleads, but the claim is about grains that lie
in order. Outside the page, 2,600 years after switching off every animal, I threw eight handfuls at
one place a year apart, ash and shell in turn. Four cores then misread two of them as being of one age.

### Bugs, worst first
Each starts in the opening sea, paused. None of them loses a grain.

1. **On a phone held sideways, the verdict and the culprit can be scrolled out of sight.**
   - Input: on a touch screen of 667 by 375, choose "Color by who stirred" and "Take a core". Touch the
     bed by the right wall, which sends the panel to the left, and press "Next mix-up".
   - Right: the button, the verdict and the culprit all show, as the ticket asks and README.md says.
   - Seen: the panel is 65 pixels high. It shows the button, the top half of the verdict's first line,
     and no culprit, and it's too low for them at every mix-up. "Color by date" cuts off the culprit
     too. With neither, the same steps cut off both at 667 by 331 and 568 by 320, even with the chart
     hidden, and the culprit at 780 by 310. A browser's own bars can leave a window that low.

2. **"Next mix-up" can put the core's top behind the heading.**
   - Input: on a touch screen of 667 by 375, choose "Color by who stirred" and "Take a core", and
     press "Next mix-up".
   - Right: the top of the core can be seen. The ticket says that the viewer should "still see each core".
   - Seen: the view slides column 203 to 167 pixels from the left, under the heading, which reaches
     281 across and 159 down. The tube's cap and the bed's surface are hidden. At 780 by 390, the
     thirteenth press hides the cap.

3. **The stick goes on stirring after its button has been let go, if the right button is down.**
   - Input: at 1280 by 720, choose "Stir", and press the left button at pixel (100, 500). Press the
     right one too, and let go of the left. Move to (300, 310) and then (600, 310), and let go.
   - Right: the drag ends with the left button. The right one alone only moves the view, and stirring
     can't be undone.
   - Seen: the view stays put, and the mud is stirred all along that path. All 11 grains that I read
     on it had changed.

### For the owner to decide
README.md gives each of these as a choice or a question, but a viewer could be misled or let down.

- **Worms are blamed for what the stick did.** The core at column 160 says "All 9 events read in their
  true order." Still paused, drag the stick along row 145 from column 100 to 250, and core it again:
  "The pink shell looks older than the red ash", and "Green worms carried its deepest grain 16 rows
  down." They once did, but it misled nobody until the stick came. That drag spoils 20 cores that read
  true, and worms are named in all 20. Should the panel say that the viewer has stirred there?
- **The stick can't touch the crispest layers,** which are the ones that its ticket says people want to
  stir. It leaves alone 52,049 of the opening sea's 64,338 grains, including the gold, green and pink
  stripes. Fifty years after the oxygen is cut off, only 7 grains can be stirred, so the stripes that
  the viewer makes that way can't be either. This is README.md's open question.
- **A slow pinch stirs,** though the ticket says that a pinch stirs nothing. At 390 by 780, one whose
  second finger lands 0.1 seconds late changes nothing, and one that's 0.3 seconds late stirs under the
  first. A pinch with one finger on the toolbar's edge stirs too, and doesn't zoom.
