# Reviews

## 2027-01-09, after "Let me stir it myself"
I read the code and its claims, and drove the built page in Chromium with a mouse, keys and emulated
touch. I tried drags that end on the toolbar or under the field guide, moves that the browser joins
into one event, keys from the controls, the ticket's case 4 through the page, and "Next mix-up" in
four windows at both ends of the zoom and on twelve sideways phones. I also ran 12,000 years of
stirring, food and changing oxygen, and stirred and cored a full basin (434 MB, and no slower, with
drawing off). Nothing panicked. I read every grain's label around four presses, at both walls, the
surface and the dashed line, and the stick's proved rules held. I had no real GPU or phone.

README.md called it proved that unstirred mud never misleads, but the claim is about grains that lie
in order. Outside the page, 2,600 years after switching off every animal, I threw eight handfuls at
one place a year apart, ash and shell in turn. Four cores then misread two of them as being of one age.

### Bugs, worst first
Each starts in the opening sea, paused. None of them loses a grain.

1. **On a phone held sideways, the verdict and the culprit can be scrolled out of sight.**
   - Input: on a touch screen of 667 by 375, choose "Color by who stirred" and "Take a core". Touch the
     bed by the right wall, which sends the panel to the left, and press "Next mix-up".
   - Right: the button, the verdict and the culprit all show, as the ticket asks and README.md says.
   - Seen: the panel is 65 pixels high. It shows the button, the top half of the verdict's first line,
     and no culprit, and it's too low for them at every mix-up. "Color by date" cuts off the culprit
     too. With neither, the same steps cut off both at 667 by 331 and 568 by 320, even with the chart
     hidden, and the culprit at 780 by 310. A browser's own bars can leave a window that low.

2. **"Next mix-up" can put the core's top behind the heading.**
   - Input: on a touch screen of 667 by 375, choose "Color by who stirred" and "Take a core", and
     press "Next mix-up".
   - Right: the top of the core can be seen. The ticket says that the viewer should "still see each core".
   - Seen: the view slides column 203 to 167 pixels from the left, under the heading, which reaches
     281 across and 159 down. The tube's cap and the bed's surface are hidden. At 780 by 390, the
     thirteenth press hides the cap.

3. **The stick goes on stirring after its button has been let go, if the right button is down.**
   - Input: at 1280 by 720, choose "Stir", and press the left button at pixel (100, 500). Press the
     right one too, and let go of the left. Move to (300, 310) and then (600, 310), and let go.
   - Right: the drag ends with the left button. The right one alone only moves the view, and stirring
     can't be undone.
   - Seen: the view stays put, and the mud is stirred all along that path. All 11 grains that I read
     on it had changed.

### For the owner to decide
README.md gives each of these as a choice or a question, but a viewer could be misled or let down.

- **Worms are blamed for what the stick did.** The core at column 160 says "All 9 events read in their
  true order." Still paused, drag the stick along row 145 from column 100 to 250, and core it again:
  "The pink shell looks older than the red ash", and "Green worms carried its deepest grain 16 rows
  down." They once did, but it misled nobody until the stick came. That drag spoils 20 cores that read
  true, and worms are named in all 20. Should the panel say that the viewer has stirred there?
- **The stick can't touch the crispest layers,** which are the ones that its ticket says people want to
  stir. It leaves alone 52,049 of the opening sea's 64,338 grains, including the gold, green and pink
  stripes. Fifty years after the oxygen is cut off, only 7 grains can be stirred, so the stripes that
  the viewer makes that way can't be either. This is README.md's open question.
- **A slow pinch stirs,** though the ticket says that a pinch stirs nothing. At 390 by 780, one whose
  second finger lands 0.1 seconds late changes nothing, and one that's 0.3 seconds late stirs under the
  first. A pinch with one finger on the toolbar's edge stirs too, and doesn't zoom.

## 2027-01-09, a second look at the same code
I left the stick and the sideways panel to the review above, and drove the built page in Chromium
through the rest. These were all fine:
- Keys with Caps Lock, with Ctrl, under the field guide, and after the focused button has gone. A pen,
  a turned phone, a page that's zoomed by a pinch, and a real crash of the GPU's process.
- Memory over 5,600 frames, 860 of them drawn. The picture and the chart of a full basin, in the year
  86,279. Six layers of food at once, and a stream that's held at a wall for 2,400 years.
- The proved rules for depth. After 3,200 years of layers, stirring, switches and changing oxygen, 36
  cores of the bottom 130 rows were drawn just as before. Outside the page, 36 layers of shell kept
  every grain among heaps of rotting food, and cutting off the oxygen then made the sea still.

Nothing panicked. I had no real GPU or phone.

### Bugs, worst first
Each starts in the opening sea, paused. Both hide an answer, and neither changes a grain.

1. **A grain's label goes behind the toolbar and the core's panel.**
   - Input: on a touch screen of 667 by 331, touch the grain at pixel (426, 155). Or at 1280 by 720,
     take a core, and rest the mouse at (885, 330).
   - Right: the label can be read. README.md says "Point at a grain or touch it to read its date and its
     moves", and a finger has no other way to read one.
   - Seen: on the phone, the whole label is behind the toolbar, so the touch seems to do nothing. With
     the view scrolled 100 pixels down, 130 of 300 touches over the mud lost a line or more. So did
     132 of 288 at 568 by 320, 8 of 330 at 667 by 375, and none at 780 by 390. With the mouse, the
     panel cuts the label to "fell 290 years ago, in the ye" and "Sea cucumbers: 1 move, 6 ro".

2. **On a small upright phone, a core can't be read, and the toolbar can leave the window.**
   - Input: on a touch screen of 320 by 568, choose "Color by who stirred" and "Take a core". Or just
     take a core at 320 by 454, which is that phone less a browser's bars.
   - Right: the verdict shows, since that's what a core is for, and the controls stay in the window.
   - Seen: the panel is 27 pixels high. It shows the top half of its buttons, and none of the verdict
     or the chart. At 320 by 454, choosing "Color by who stirred" before anything else also pushes the
     toolbar 84 pixels off the bottom. The four switches are gone, and only a sliver is left of "Pause"
     and of the button that would undo it. The verdict and the culprit showed at the five larger
     phones that I tried, from 360 by 560 to 390 by 780.

### For the owner to decide
- **The field guide's experiment points to animals that are switched off.** I followed "Find out who
  stirred" with only the sea cucumbers on: 150 years for the worms to leave, ash, shell 20 years later,
  300 years more, a core, and "Next mix-up" 14 times. Green worms were named 11 times and pink worms 3,
  and no verdict was about both of my layers. The first was "The white shell looks older than the violet
  ash", with "Green worms carried its deepest grain 20 rows down." That's true of a fall from before
  the page opened, but the viewer's own shell is white too, and the verdict gives no year. With only the
  green worms on, 2 of the 14 were about my two layers, and 3 named pink worms. Should the search
  begin with the newest layers, or the verdict say which fall it means?
- **A key that's held repeats, even for a switch.** Holding `o` cuts off and restores the oxygen in
  turn, so where it ends is luck. Holding `l` drops layers, which can't be undone, until the water is
  too thick. Should those keys act once for each press?
