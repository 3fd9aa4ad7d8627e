# Who Stirred the Seabed

Ocean mud is a calendar that animals keep stirring. This web page shows how that can mislead a
geologist. It's a cutaway of the deep seafloor, in which every grain remembers when it fell and who
has moved it. You drop layers of ash, shell and food, and watch sea cucumbers and worms smear them.
Then you take a core, to see whether she still reads them in the order they fell. Two layers that she
has the wrong way round are a *mix-up*.

## Find a mix-up

You need a browser that has WebGPU. Run this, and open http://127.0.0.1:8080.

    stet run

1. The sea opens in the year 2,250, and ten years pass each second. Press the **Pause** button in the
   first twenty seconds, unless it has opened paused.
2. Press **Take a core**. The core comes from the middle of the view, and its panel says:

   > All 9 events read in their true order.

3. Press **Next mix-up**. The corer moves a little to the right, and the panel says:

   > The white shell looks older than the violet ash, but it fell 30 years later, in 1,774.
   >
   > Green worms carried its deepest grain 20 rows down.

The chart shows the core as it was found, beside the same grains in the order they fell. The lines of
those two layers cross, and a ring marks the grain that misled her.

## What's proved, and what's only tested

It's proved that no mineral grain is ever lost, copied, recolored or redated, and that neither the
animals nor your stick can move mud that has no oxygen. It's proved that a core holds the bed's own
grains, that the geologist is found to be right just when she ranks its events as they fell, and that
"Next mix-up" finds one if any core from the surface has one, apart from those that overlap yours.

It's only tested that the animals do stir, that they leave and come back, and that what you drop sinks
and lands. It's also only tested that the page passes your presses on, shows the right answers, and
fits its window. It isn't proved that the code never panics, or that its loops end.

    stet prove    # proves the claims
    stet test     # runs the tests, some of them in Chromium

## What else you can do

- **Sprinkle** ash, shell or food by pressing the water, or **drop a layer** over the whole bed.
  Food draws more animals, and a heap of it rots and uses up the oxygen beneath it.
- **Cut off the oxygen.** The animals empty their guts and swim away, and fine stripes build up.
  Restore it, and they come back to stir whatever isn't yet buried out of reach.
- **Take a core** anywhere, by pressing the bed while the corer is chosen.
- **Stir** the mud yourself, with a press or a drag of the stick. It stops at the dashed line, where
  the oxygen runs out.
- **Switch off** any kind of animal, to see what the others do without it.
- Point at a grain or touch it to read its date and its moves. **Color by date** to see every burrow,
  or **by who stirred** to see whose it is.
- Scroll down into the past, and zoom in to watch grains pass through the animals.
- Press `?` for the keys. Shift and the arrows aim a crosshair, and `x` presses there.

## Known limits

- The stick goes on stirring after the left button is let go, while the right one is down.
- At 568 by 320 with "Color by who stirred", the heading can hide the tube's cap after "Next mix-up".
- A pinch stirs if its second finger is over a fifth of a second late, or lands on the toolbar.

## The rules

The proved rules hold for any sea, of any age. They're about the sea itself and the geologist's sums,
and not about what the page does with them. Those that aren't proved rest on tests at most, and many
are choices that the brief left open. A *step* is one tick of the sea's clock, a year at most.

### Grains, and how they fall
Proved:
- **No mineral grain is lost, copied, recolored or redated.** The mineral grains in the bed and in
  the guts are always exactly those that have landed. Food can be digested, but it's never copied
  or redated.
- **Every grain remembers when it fell.** The grains that land are just the flakes that leave the
  water, with their colors and events, and each gets the year in which it lands. No grain is dated
  in the future.
- **A layer or a handful lets go the number of grains that was asked for,** of the right material,
  unless the basin is full or 12,000 grains are already sinking. Then it's ignored, and the heading
  has the reason, which it has at no other time.

Not proved:
- What's sprinkled sinks all the way, and lands under the place where it was thrown. A held stream
  pours 240 grains a second, at any frame rate of 10 or more.
- Where grains roll to, the stripes of the everyday mud, and which handfuls count as one event are
  only tested.
- A mound has no limit. A layer rides up over it, to begin in the water at least 20 rows above each
  column, and the everyday mud always begins above the top of the view. The view can show the highest
  column with 20 rows of water over it.
- Once nothing has been dropped for 260 years, layers start to fall by themselves.
- Every grain is kept, so the basin is full at 5,000 rows, which takes about two hours. Nothing falls
  while it's full, though the animals may eat it back under the brim.

### Animals
There are four kinds, in this order: sea cucumbers, which swallow the surface, and orange, green and
pink worms, which carry grains up, down and sideways. They only read the bed, and ask it for each
change. So a new animal can't lose a grain, reorder a gut or dig where there's no oxygen.

Proved:
- **A gut passes grains in the order it swallowed them.** A mineral grain comes out with its date
  and color, and only food is digested.
- **No animal swims off with a grain.** Each has a gut of its own, which is empty whenever it's
  swimming or away.
- **When no animal is counted as stirring,** none has touched the bed in that step, or holds a grain.
  The four kinds' counts add up to the heading's.
- **A kind that's switched off takes no grain from the bed.** From the next step, its animals neither
  swallow nor push, and only put back what they have. None of them comes back, whatever the food and
  oxygen, until it's switched on.
- **A grain's record has every move that an animal has made of it, and no other.** It has each kind's
  number of moves, their sum in rows, and the kind that was last. A grain lands with none. A
  swallowing is one move, counted when the grain comes out, from the row where it was swallowed. So
  is a push that ends in another cell. Rolling, crumbling, shifting and the stick change no record.
- **Each move is counted for just one kind.**

Not proved:
- The animals do stir, each in its own way, and a move is counted for the kind that made it.
- A swallowed grain comes out within 800 years, whether its animal stays or leaves, and whatever the
  viewer keeps dropping. An animal that has been 200 years over a meal, as on a rotten patch, stops
  and casts it on the surface.
- No animal dies. It leaves when there's too little oxygen or food, and comes back when there's more.
- A kind that's switched off does leave, and no others come in its place. It returns when it's
  switched on, even while it's leaving.
- A worm's head stays out of the cells that lack oxygen, and every animal stays between the walls.

### Oxygen
A column's *front* is its lowest row that has oxygen. Its *broad surface* is the mean height of the
columns within nine of its own.

Proved:
- **Nothing is dug from a cell that lacks oxygen, or pushed into one.** After each step, every
  grain that had no oxygen is still in the same cell, with the same record.
- **Layers out of reach stay exactly as they were left.** Oxygen never soaks into a grain that's
  more than 32 rows under the broad surface. That limit follows the surface, as in a real seabed. So
  when the animals level a mound or eat a heap of food, they can get at mud that lay too deep before.
- **A grain that's called too deep to reach stays put, unless the broad surface comes down.** It's
  called that just when it has no oxygen and lies under that limit. One that has oxygen is called
  within reach, and any other is called out of reach until the oxygen gets there.
- **The front rises with each grain that lands.** It also moves one row a year toward the depth that
  the water's oxygen and the rotting food allow. So it can lag under a mound that the animals have
  just raised, and then it rises each year until it's back within the 32 rows.
- **Cutting off the oxygen stops the stirring.** The water loses two points a year, and no animal
  swallows at 15% or less. At 0%, every column's front rises each year until it's at the top. Once
  they're all there and the guts are empty, no grain moves again, and new ones pile up in the order
  they fall, until the oxygen is restored.

Not proved:
- Cutting off the oxygen does bring the sea to that still state, with every gut empty and every
  animal gone. The heading waits for that before it says that every stripe is kept.
- A front may lie more than 32 rows under its own column's top, because of bumps, new mounds and its
  lag. The most that has been seen in a whole basin's life is 42, which is what the test allows.

### The stick
Proved:
- **Only the stick lets the viewer touch the bed directly, and it only rearranges grains.** Each
  keeps its date, color and record, and every column keeps its height. The water, the animals and the
  year are left alone.
- **It moves no grain that its ring hasn't passed over.** The ring takes in just the cells within 5
  of the one that it's on, from middle to middle.
- **It moves no grain that lacks oxygen,** so the rules under Oxygen hold whatever is stirred. The
  crisp stripes of an airless age can't be stirred, unless the oxygen comes back while they're still
  near the top.
- **A cell counts as stirred, for good, once the ring has taken it in while it held a grain with
  oxygen.** No other cell ever does.

Not proved:
- The ring follows the pointer, and shuffles its grains evenly. It shuffles once for a press, however
  long it's held, and once at each cell of a drag, so a drag can carry a grain a long way. It stirs
  nothing as the view scrolls or zooms under it.
- A drag's path has no gaps. It also follows the moves that a browser joins into one event, which no
  test makes it do.
- The heading says when the ring has met mud without oxygen.

### Cores, and the geologist
Proved:
- **A core is faithful.** It holds up to 130 rows of the bed's own grains in their places, including
  the one that was pressed. It reaches the surface, unless it has to start lower to hold that grain
  and the ten rows under it. Its true order is those same grains, sorted by date. It's a copy, so
  taking it leaves the bed as it was.
- **The geologist notices every event that has six grains or more in the core,** and no other.
- **She dates an event by its deepest grain.** She gives each row the date that it would have if the
  core's grains were in order, column by column, and the deepest grain is the one whose row has the
  earliest date. The event's true date is that of its oldest grain in the core. The mean error is the
  average over all of the core's grains.
- **A core whose grains lie in the order they fell never misleads her.** Switching off the animals
  doesn't ensure that order. While there's oxygen, a heap can crumble an older grain onto a younger
  one, and that can mislead her too.
- **Every pair of noticed events that's the wrong way round is listed once,** and no other pair is.
- **She's found to be right just when she ranks all of those events as they fell.** When she's wrong,
  the verdict names two events that she has misread. Two that look the same age but aren't, or that
  fell in one year but don't look it, are a misreading too, though they aren't a swapped pair.

Not proved:
- The verdict picks the worst swap, whose apparent dates are furthest apart.
- The event that it names first is the one that looks too old, even in a tie, and it ends with that
  event's true date.

### Who's to blame
Proved:
- **A grain is ringed in the chart just when the verdict names two events.** It's the grain that dates
  the event that looks too old. Of several, it's the lowest, and then the leftmost. That there is such
  a grain is checked on every call.
- **The culprit is the kind that has moved that grain furthest down in all,** with ties going to the
  first kind. There's none just when no kind's total is downward. The stick is in no record, so it's
  never the culprit. An animal may therefore be named, with its own total, for a mix-up that the stick
  caused.
- **A misread core says "You have stirred here" just when one of its grains lies in a stirred cell.**
  No other core says so. A misread core always does if the stick has just changed any of its grains.
  The rule has a limit: nothing can settle whose fault a mix-up is, and it marks cells, not grains. So
  it's said of a mix-up that was there before the stick came, or that animals made long after. And it
  isn't said of stirred grains that have since been carried or shifted out of the stirred cells.

### The chart
Proved:
- **Twelve events at most are chosen for a label:** the two that the verdict names, the one that fell
  last, and then the thickest, with ties going to the later fall. None goes without while there's
  room. Of two with one true date, the one that was let go second is the later fall.

Not proved:
- The chart draws a line for every event that she notices, and the panel says how many have no label.
- Its depth is counted from the top of the core's highest column, even if the core starts lower.
- It shows at first, and then stays shown or hidden as it was left.

### The next mix-up
Proved:
- **The next mix-up is the first core from the surface that has a swapped pair and shares no column
  with the present one,** going right and then round from the left wall. It's always found if there
  is one. So the search passes by a core that only has a tie. It goes no deeper than those cores, so
  "No other place has a mix-up" says nothing of the mud below their 130 rows.

Not proved:
- That sentence stays until the next core or search.
- The view moves to show the mix-up when the core's top is out of the window or behind the panel, or
  isn't between a fifth and a half of the way down. It keeps its zoom.
- The button stays put, since the panel keeps its side until the corer is put away. Meanwhile the view
  can go past the wall on that side, where there's rock. The panel only changes sides if the viewer
  takes the core or the view so that it would cover the core, and wouldn't from the other side.

### A grain's label
Proved:
- **A label is put wholly inside any window that can hold it, and clear of the panels if any place
  there is clear.** Measuring the label and the panels is only tested.

Not proved:
- A label is just over the pointer, or else at the nearest place that's clear of the panels, however
  far that is. If there's none, it's in front of them, takes no press from a control, and tries to
  spare "Next mix-up" and the verdict.
- While a material is chosen, a touch that begins on a grain only reads, wherever it's dragged. It
  sprinkles nothing, and the compiler checks that the label itself can't change the sea.
- When that finger lifts, the label keeps its grain until the next touch of the sea, or until the
  mouse or the crosshair points at the sea. Once the grain has moved or shifted, the label stops saying
  how safe it is and who has moved it, since either could be false.

### Presses and keys
None of these is proved.
- A press finds the right cell, and the controls and the clock reach the world.
- A finger uses the tool when it lifts, or after a fifth of a second, so a pinch sprinkles and stirs
  nothing. The stick then catches up with all that the finger has passed over.
- The corer or the stick is put away by choosing it again. The mouse reads grains with any tool.
- A key that's held down repeats, even for a switch.
- The invitation to sprinkle goes once a handful has been let go. A layer, a core or an ignored press
  doesn't count. It's hidden while the corer or the stick is chosen.

### Small windows
None of these is proved. The smallest windows are 320 by 454 and 568 by 320, and
site/src/ui/layouts.stet lists the layouts.
- The core's panel never covers the heading, the zoom buttons or the toolbar.
- From the smallest windows up, with any coloring, "Next mix-up", the verdict and the sentences after
  it show whole without scrolling. Every control is in view or one press away, and some of the bed can
  be pressed. That's tested with Chromium's own fonts, at their usual size.
- On a phone, the panel leaves a strip of the bed to press, and hiding its chart uncovers the surface.
- While a core is read in a window that's under 600 high, or under 700 if it's 640 wide or less, the
  toolbar folds to one row. That has the corer, the colorings, Pause and "More controls", which holds
  the rest, and hides any label while it's open. The heading keeps only the year, the oxygen, its
  notices and the legend's colors.

### What the page shows
None of these is proved.
- The page opens on 2,250 years of history, which is the same on each visit. It opens paused for
  someone who prefers reduced motion. The sea isn't saved, and a reload starts afresh without asking.
- "Color by who stirred" shows sea cucumbers as yellow, since there are pink worms. A grain in a gut
  has the color of its last finished move.
- The heading, the label, the panel, the chart and the picture show what the rules worked out. The
  tests read the text, and look in the picture for each kind of thing. They use a software GPU, so the
  frame rate on a real one hasn't been measured. That the heading can be read over a bright layer has
  only been seen in pictures.

## The code
It's all in site/src, with the tests beside the code. The page says "stir" of both the animals
and the viewer, but in the code an animal *digs*, and only the stick *stirs*.

| Where | What |
|-|-|
| seabed, column, grain, record | The grains, and the only ways to move them. Start here. |
| layout | A plain model of those moves, which only the proofs use |
| stream, snow, terrain, oxygen | Pouring, sinking, rolling, and how deep the oxygen reaches |
| worm, cucumber, presence, digestion, fauna | The animals |
| stick | The viewer's stirring |
| world, chronicle, history, nature | Time, and the events in it |
| core, survey | Taking a core, and the search for a mix-up |
| geologist/ | A core's `reading`, which is made of its `dating`, `misreading`, `clue` and `labels` |
| camera, draw/ | The view and the shaders. There are no images. |
| app, ui/sea | The page, and the loop that steps the world and draws it |
| ui/pointer, crosshair, keys, viewport | Presses and keys, and what lies under each pixel |
| ui/stick_tool, coring | The stick and the corer on the page |
| ui/core_panel, core_chart, verdict, panel_side | The core's panel, its chart, its words and its side |
| ui/label, placement | A grain's label, and where it goes |
| ui/heading, toolbar, animals, guide, swatch | The other panels, and their spots of color |
| ui/layouts | How the panels share a small window |
| helpers.tests, page_helpers.tests | What the tests share, for the sea and for the page |

The page uses Stet's look, icons, tooltips, dialog, popover, shortcuts, gestures and zoom buttons. It
leaves extra/zoomable's frame, which takes every drag for panning and scales a finished picture, since
here a drag uses the tool and the grains are drawn afresh at each zoom. A grain's label isn't a
tooltip, because those belong to an element, nor in widgets/floating, which keeps clear only of the
window's edges. The core is a chart and not a table, so it has no data_table. The switches are the
browser's own, as the look advises.
