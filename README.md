# Who Stirred the Seabed

Ocean mud is a calendar that animals keep stirring. This is a cutaway of the deep seafloor, drawn by
WebGPU, in which every grain remembers when it fell. Sea cucumbers swallow the surface, and three
kinds of worm carry grains up, down and sideways. Ten years pass each second.

- **Sprinkle** ash, shell or food by pressing the water, or **drop a layer** over the whole bed.
  Food draws more animals, and a heap of it rots and uses up the oxygen beneath it.
- **Cut off the oxygen.** The animals empty their guts and swim away, and fine stripes build up.
  Restore it, and they come back to stir whatever isn't yet buried out of reach.
- **Take a core** anywhere. It's shown as it was found, beside the same grains in the order they
  fell, and lines cross where a geologist would get two events the wrong way round.
- Point at a grain to read its date, or **color by date** to see every burrow. Scroll down into the
  past, and zoom in to watch grains pass through the animals. Press `?` for the keys.

To run it, you need a browser that has WebGPU.

    stet run      # serves it at http://127.0.0.1:8080
    stet prove    # proves the claims
    stet test     # runs the tests, some of them in Chromium

## The rules

### Proved
- **No mineral grain is lost, copied, recolored or redated.** The mineral grains in the bed and in
  the guts are always exactly those that have landed.
- **A gut passes grains in the order it swallowed them.** A mineral grain comes out as it went in,
  and only food is digested.
- **Nothing is dug from a cell that lacks oxygen, or pushed into one.** After each step of the
  world, every grain that had no oxygen is still in the same cell.
- **A core is faithful.** It holds the bed's own grains in their places, and its true order is
  those same grains, sorted by date. Given the dates of its events, a mix-up is reported if two of
  them are the wrong way round, and only then.

The animals only read the bed, and ask it for each change. So a new animal can't break these rules.

### Only tested
- That the animals do stir, each in its own way, and that a swallowed grain comes out sooner or
  later. An animal that's leaving empties its gut first.
- That a worm's head stays out of the cells that lack oxygen.
- Where the oxygen runs out, and that cutting it off sends every animal away and leaves a perfect
  record.
- That what's sprinkled lands, and is dated with the year of its landing.
- The dates that the geologist gives to events, and that unstirred mud never misleads her.
- What the page shows. Its tests read the text, and look in the picture for each kind of thing.
  They use a software GPU, so the frame rate on a real one hasn't been measured.

### Choices that the brief left open
- The geologist gives each row of a core the date that it would have if the core's grains were in
  order. She dates an event by its deepest grain, and notices the twelve thickest events that have
  six grains or more. Taking a core leaves the bed as it was.
- No animal dies. It leaves when there's too little oxygen or food, and comes back when there's more.
- The page opens on 2,250 years of history, which is the same on each visit. It opens paused for
  someone who prefers reduced motion.
- If you drop nothing for a while, layers fall by themselves.
- A layer or a handful is ignored while 12,000 grains are already sinking.
- Every grain is kept, so the basin is full at 5,000 rows, which takes about two hours. Nothing more
  falls after that. Nothing is saved between visits.

## The code
It's all in site/src.

| Where | What |
|-|-|
| seabed, column, grain | The grains, and the only ways to move them. Start here. |
| snow, terrain, oxygen | Sinking, rolling, and how deep the oxygen reaches |
| worm, cucumber, presence, fauna | The animals |
| core | The geologist |
| world, chronicle, history, nature | Time, and the events in it |
| camera, draw/ | The view and the shaders. There are no images. |
| app, ui/ | The page |

The page uses Stet's look, icons, tooltips, dialog, shortcuts, gestures and zoom buttons. It leaves
extra/zoomable's frame, which takes every drag for panning and scales a finished picture, since here
a drag sprinkles and the grains are drawn afresh at each zoom. A grain's label isn't a tooltip,
because those belong to an element. The core is a chart and not a table, so it has no data_table.
