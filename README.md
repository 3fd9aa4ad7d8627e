# Who Stirred the Seabed

Ocean mud is a calendar that animals keep stirring. This is a cutaway of the deep seafloor, drawn by
WebGPU, in which every grain remembers when it fell and who has moved it. There are four kinds of
animal, in this order: sea cucumbers, which swallow the surface, and orange, green and pink worms,
which carry grains up, down and sideways. Ten years pass each second.

- **Sprinkle** ash, shell or food by pressing the water, or **drop a layer** over the whole bed.
  Food draws more animals, and a heap of it rots and uses up the oxygen beneath it.
- **Cut off the oxygen.** The animals empty their guts and swim away, and fine stripes build up.
  Restore it, and they come back to stir whatever isn't yet buried out of reach.
- **Take a core** anywhere. It's shown as it was found, beside the same grains in the order they
  fell, and lines cross where a geologist would get two events the wrong way round. The chart rings
  the grain that misled her, and the panel dates its fall and names the culprit. **Next mix-up** finds
  another.
- **Stir** the mud yourself, with a press or a drag, and see what she makes of that. The stick stops
  at the dashed line, where the oxygen runs out. A misread core tells you if you've stirred there.
- **Switch off** any kind of animal, to see what the others do without it.
- Point at a grain or touch it to read its date and its moves. **Color by date** to see every burrow,
  or **by who stirred** to see whose it is. Scroll down into the past, and zoom in to watch grains
  pass through the animals. Press `?` for the keys. Shift and the arrows aim a crosshair, and `x`
  presses there.

To run it, you need a browser that has WebGPU. The smallest windows are 320 by 454 and 568 by 320.

    stet run      # serves it at http://127.0.0.1:8080
    stet prove    # proves the claims
    stet test     # runs the tests, some of them in Chromium

## The rules

### Proved
These hold for any sea, of any age. They're about the sea itself and the geologist's sums. That the
page passes each press on to them, and shows their answers, is only tested. It isn't proved that the
code never panics, or that its loops end. A *step* is one tick of the sea's clock, a year at most.

**Grains**
- **No mineral grain is lost, copied, recolored or redated.** The mineral grains in the bed and in
  the guts are always exactly those that have landed. Food can be digested, but it's never copied
  or redated.
- **Every grain remembers when it fell.** The grains that land are just the flakes that leave the
  water, with their colors and events, and each gets the year in which it lands. No grain is dated
  in the future. That a flake sinks all the way is only tested.
- **A layer or a handful lets go the number of grains that was asked for,** of the right material,
  unless the basin is full or the water is too thick. Then it's ignored, and the heading has the
  reason, which it has at no other time.
- **Only the stick lets the viewer touch the bed directly.**

**The stick**
- **Stirring only rearranges grains.** Each keeps its date, color and record, and every column keeps
  its height. The water, the animals and the year are left alone.
- **Stirring moves no grain that the ring hasn't passed over.** The ring takes in just the cells
  within 5 of the one that it's on, from middle to middle. That it follows the pointer, and that it
  mixes anything, are only tested.
- **It moves no grain that lacks oxygen,** so the rules under Oxygen hold whatever is stirred.
- **A cell counts as stirred, for good, once the ring has taken it in while it held a grain with
  oxygen.** No other cell ever does.

**Records**
- **A grain's record has every move that an animal has made of it, and no other.** It has each kind's
  number of moves, their sum in rows, and the kind that was last. A grain lands with none. A
  swallowing is one move, counted when the grain comes out, from the row where it was swallowed. So
  is a push that ends in another cell. Rolling, crumbling, shifting and the stick change no record.
- **Each move is counted for just one kind.** That it's the kind of the animal that made the move is
  only tested.

**Animals**
- **A gut passes grains in the order it swallowed them.** A mineral grain comes out with its date
  and color, and only food is digested.
- **No animal swims off with a grain.** Each has a gut of its own, which is empty whenever it's
  swimming or away. That a swallowed grain ever comes out is only tested.
- **When no animal is counted as stirring,** none has touched the bed in that step, or holds a grain.
- **Nothing is dug from a cell that lacks oxygen, or pushed into one.** After each step, every
  grain that had no oxygen is still in the same cell, with the same record.
- **A kind that's switched off takes no grain from the bed, and none away with it.** From the next
  step, its animals neither swallow nor push, and only put back what they have. None of them comes
  back, whatever the food and oxygen, until it's switched on. The four kinds' counts add up to the
  heading's.

The animals only read the bed, and ask it for each change. So a new animal can't lose a grain,
reorder a gut or dig where there's no oxygen.

**Oxygen**
- **Layers out of reach stay exactly as they were left.** Oxygen never soaks into a grain that's
  more than 32 rows under the *broad surface*, which is the mean height of the columns within nine
  of its own. If digging lowers that surface, the limit goes down with it.
- **A grain that's called too deep to reach stays put, unless the broad surface comes down.** It's
  called that just when it has no oxygen and lies under that limit. One that has oxygen is called
  within reach, and any other is called out of reach until the oxygen gets there.
- **The front,** which is the lowest row that has oxygen, rises with each grain that lands. It also
  moves one row a year toward the depth that the water's oxygen and the rotting food allow. So it
  can lag under a mound that the animals have just raised, and then it rises each year until it's
  back within the 32 rows. How far it lags is only tested.
- **Cutting off the oxygen stops the stirring.** The water loses two points a year, and no animal
  swallows at 15% or less. At 0%, every column's front rises each year until it's at the top. Once
  they're all there and the guts are empty, no grain moves again, and new ones pile up in the order
  they fall, until the oxygen is restored. That the sea gets to that state is only tested.

**Cores**
- **A core is faithful.** It holds up to 130 rows of the bed's own grains in their places, including
  the one that was pressed. It reaches the surface, unless it has to start lower to hold that grain
  and the ten rows under it. Its true order is those same grains, sorted by date.
- **The geologist notices every event that has six grains or more in the core,** and no other. She
  dates them just as the choices below say, and the mean error is the average over all of the core's
  grains.
- **A core whose grains lie in the order they fell never misleads her.** Switching off the animals
  doesn't ensure that order. While there's oxygen, a heap can crumble an older grain onto a younger
  one, and that can mislead her too.
- **Every pair of noticed events that's the wrong way round is listed once,** and no other pair is.
- **She's found to be right just when she ranks all of those events as they fell.** Two that look
  the same age but aren't, or that fell in one year but don't look it, are a misreading too. When
  she's wrong, the verdict names two events that she has misread. That it picks the worst swap, whose
  apparent dates are furthest apart, is only tested.
- **Twelve events at most are chosen for a label:** the two that the verdict names, the one that fell
  last, and then the thickest, with ties going to the later fall. None goes without while there's room.
- **A grain is ringed in the chart just when the verdict names two events.** It's the grain that dates
  the event that looks too old. Of several, it's the lowest, and then the leftmost. That there is such
  a grain is checked on every call.
- **The culprit is the kind that has moved that grain furthest down in all,** with ties going to the
  first kind. There's none just when no kind's total is downward. That doesn't show that the culprit
  caused the mix-up, since the stick may have.
- **A misread core says "You have stirred here" just when one of its grains lies in a stirred cell.**
  No other core says so. A misread core always does if the stick has just changed any of its grains.
  The rule has a limit: nothing can settle whose fault a mix-up is, and it marks cells, not grains. So
  it's said of a mix-up that was there before the stick came, or that animals made long after. And it
  isn't said of stirred grains that have since been carried or shifted out of the stirred cells.
- **The next mix-up is the first core from the surface that has a swapped pair and shares no column
  with the present one,** going right and then round from the left wall. It's always found if there
  is one. The search goes no deeper than those cores, so "No other place has a mix-up" says nothing
  of the mud below their 130 rows.

**The label**
- **A label is put wholly inside any window that can hold it, and clear of the panels if any place
  there is clear.** Measuring the label and the panels is only tested.

### Only tested
- That the animals do stir, each in its own way, and that a swallowed grain comes out within 800
  years, whether its animal stays or leaves, and whatever the viewer keeps dropping.
- That a worm's head stays out of the cells that lack oxygen, and every animal between the walls.
- How far a front lies under its own column's top. Bumps and new mounds add to the 32 rows. The most
  that has been seen in a whole basin's life is 42, which is what the test allows.
- That cutting off the oxygen does empty every gut and send every animal away, and that they return.
- That a kind that's switched off does leave, that no others come in its place, and that it returns
  when it's switched on, even while it's leaving.
- That the stick shuffles the ring's grains evenly, that a drag's path has no gaps, that a finger
  stirs and a pinch doesn't, and that the heading says when the ring has met mud without oxygen. A
  drag also follows the moves that a browser joins into one event, which no test makes it do.
- That a verdict which names two events ends with the true date of the one that looks too old.
- That the view shows the next mix-up while its button stays put, and that the core's panel never
  covers the heading, the zoom buttons or the toolbar. That Stir has made the toolbar no taller on a
  phone.
- That from the smallest windows up, with any coloring, "Next mix-up", the verdict and the sentences
  after it show whole without scrolling, every control is in view or one press away, and some of the
  bed can be pressed. That's with Chromium's own fonts, at their usual size.
- That what's sprinkled sinks and lands under the place where it was thrown, where grains roll to,
  and the stripes of the everyday mud.
- That layers and the everyday mud begin in the water over a bed of any shape, and that the view can
  show the highest column with 20 rows of water over it.
- That a held stream pours 240 grains a second, at any frame rate of 10 or more.
- Which handfuls count as one event, when layers fall by themselves, and when the basin is full.
- That a finger which reads a grain sprinkles nothing. The label itself can't change the sea, which
  the compiler checks.
- That a label which has no room is in front of the panels, and takes no press from a control.
- The page: that a press finds the right cell, that the controls and the clock reach the world, and
  that the heading, the label, the panel, the chart and the picture show what the rules worked out.
  So it's only tested that the heading waits for a still sea to say that every stripe is kept. Its
  tests read the text, and look in the picture for each kind of thing. They use a software GPU, so
  the frame rate on a real one hasn't been measured. That the heading can be read over a bright
  layer has only been seen in pictures.

### Choices that the brief left open
- The geologist gives each row of a core the date that it would have if the core's grains were in
  order, column by column. She dates an event by its deepest grain, which is the one whose row has
  the earliest date, and its true date is that of its oldest grain in the core. Of two with one
  true date, the one that was let go second is the later fall. Taking a core leaves the bed as it was.
- When two events share one of their dates and not the other, the one that the verdict names first
  counts as looking too old, and has a culprit. But they aren't a swapped pair, so "Next mix-up"
  passes them by. "No other place has a mix-up" stays until the next core or search.
- The view moves for the next mix-up when the core's top is out of the window or behind the panel,
  or isn't between a fifth and a half of the way down. It keeps its zoom.
- After "Next mix-up", the panel keeps its side until the corer is put away. Meanwhile the view can
  go past the wall on that side, where there's rock. The panel only changes sides if the viewer takes
  the core or the view so that it would cover the core, and wouldn't from the other side.
- The stick shuffles once for a press, however long it's held, and once at each cell of a drag. So a
  drag can carry a grain a long way. It stirs nothing as the view scrolls or zooms under it.
- The stick never reaches mud without oxygen. So the crisp stripes of an airless age can't be stirred,
  unless the oxygen comes back while they're still near the top.
- Like the corer, the stick is put away by choosing it again. The mouse still reads grains with it.
- The stick is never named as a culprit, since it's in no record. An animal that once moved the
  ringed grain down is still named, with its own total.
- The chart's depth is counted from the top of the core's highest column, even if the core starts
  lower. The panel starts unfolded, and stays as it was left. On a phone, it leaves a strip of the bed
  to press, and folding it uncovers the surface.
- While a core is read in a window that's under 600 high, or under 700 if it's 640 wide or less, the
  toolbar folds to one row. That has the corer, the colorings, Pause and "More controls", which holds
  the rest, and hides any label while it's open. The heading keeps only the year, the oxygen, its
  notices and the legend's colors.
- "Color by who stirred" shows sea cucumbers as yellow, since there are pink worms. A grain in a gut
  has the color of its last finished move.
- The chart draws a line for every event that she notices, and the panel says how many have no label.
- The reach follows the surface, as in a real seabed. So when the animals level a mound or eat a heap
  of food, they can get at mud that lay too deep before.
- A front may lie more than 32 rows under its own column's top, since the limit is measured from the
  broad surface.
- No animal dies. It leaves when there's too little oxygen or food, and comes back when there's more.
  One that has been 200 years over a meal, as on a rotten patch, stops and casts it on the surface.
- The page opens on 2,250 years of history, which is the same on each visit. It opens paused for
  someone who prefers reduced motion.
- The sea isn't saved, and a reload starts afresh without asking.
- Once nothing has been dropped for 260 years, layers start to fall by themselves.
- A mound has no limit. A layer rides up over it, to begin at least 20 rows above each column, and the
  everyday mud always begins above the top of the view.
- A layer or a handful is ignored while 12,000 grains are already sinking, and the heading says so.
- Every grain is kept, so the basin is full at 5,000 rows, which takes about two hours. Nothing falls
  while it's full, though the animals may eat it back under the brim.
- A finger uses the tool when it lifts, or after a fifth of a second, so a pinch sprinkles and stirs
  nothing. The stick then catches up with all that the finger has passed over.
- A key that's held down repeats, even for a switch.
- While a material is chosen, a touch that begins on a grain only reads, wherever it's dragged. When
  it lifts, the label keeps that grain until the next touch of the sea, or until the mouse or the
  crosshair points at the sea. Once the grain has moved or shifted, the label stops saying how safe
  it is and who has moved it, since either could be false.
- A label is just over the pointer, or else at the nearest place that's clear of the panels, however
  far that is. If there's none, it tries to spare "Next mix-up" and the verdict.
- The invitation to sprinkle goes once a handful has been let go. A layer, a core or an ignored press
  doesn't count. It's hidden while the corer or the stick is chosen.

## The code
It's all in site/src.

| Where | What |
|-|-|
| seabed, column, grain, record | The grains, and the only ways to move them. Start here. |
| layout | A plain model of those moves, which only the proofs use |
| stream, snow, terrain, oxygen | Pouring, sinking, rolling, and how deep the oxygen reaches |
| worm, cucumber, presence, digestion, fauna | The animals |
| stick | The viewer's stirring |
| core, survey | The geologist, and her search for a mix-up |
| world, chronicle, history, nature | Time, and the events in it |
| camera, draw/ | The view and the shaders. There are no images. |
| app, ui/ | The page |

The page uses Stet's look, icons, tooltips, dialog, popover, shortcuts, gestures and zoom buttons. It
leaves extra/zoomable's frame, which takes every drag for panning and scales a finished picture, since
here a drag uses the tool and the grains are drawn afresh at each zoom. A grain's label isn't a
tooltip, because those belong to an element, nor in widgets/floating, which keeps clear only of the
window's edges. The core is a chart and not a table, so it has no data_table. The switches are the
browser's own, as the look advises.
