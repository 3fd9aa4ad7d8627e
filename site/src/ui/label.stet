// A label beside the pointer, which tells the story of the grain under it.
import page
import shading { Vec2 }
import ../grain { Grain }
import ../oxygen { Exposure, exposure_at }
import ../record { Kind, Record }
import ../seabed { Cell }
import ../terrain
import ../world { World }
import ./placement { Box, Span }
import ./pointer
import ./viewport

// A label can outstay its grain's time in `cell`, and then the `exposure` isn't known, and the
// grain's record may be out of date.
data Sighting { pixel: Vec2, cell: Cell, grain: Grain, age: Int, exposure: Exposure? }

var sighting: Sighting? = none

pub fn look_under_pointer(world: World) {
  @sighting = if pointer.keeps_label {
    @sighting.map(seen => Sighting(world, seen.pixel, seen.cell, seen.grain))
  } else {
    sighting_in(world)
  }
}

fn sighting_in(world: World) -> Sighting? {
  pixel = pointer.take_lift() else try pointer.pixel
  place = viewport.camera.place_under(pixel)
  if terrain.is_in_wall(place) { return none }
  cell = terrain.cell_at(place)
  Sighting(world, pixel, cell, try world.bed.grain_at(cell))
}

fn Sighting.new(world: World, pixel: Vec2, cell: Cell, grain: Grain) -> Sighting {
  exposure = if world.bed.grain_at(cell) == grain {
    some(exposure_at(world.bed, cell))
  } else {
    none
  }

  Sighting { pixel, cell, grain, age: world.year - grain.year, exposure }
}

table describe(exposure: Exposure) -> Str {
  :within_reach    => "Within the animals' reach"
  :awaiting_oxygen => "Out of reach until the oxygen gets here"
  :too_deep        => "Too deep to reach, unless the bed is worn down"
}

// A line for each kind that has moved the grain.
fn moves_in(record: Record) -> List<Text> {
  movers = Kind.all.filter(kind => record.of(kind).moves > 0)
  if movers.is_empty() { return ["No animal has moved it"] }
  movers.map(kind => {
    tally = record.of(kind)
    "{kind.title}: {tally.moves.with_noun("move", "moves")}, {journey(tally.rise)}"
  })
}

fn journey(rise: Int) -> Text {
  if rise == 0 { return "level" }
  "{rise.abs().with_noun("row", "rows")} {if rise > 0 { "up" } else { "down" }}"
}

// These lines are left out once they might be false.
fn Sighting.moves(self) -> List<Text> {
  if @exposure is none { [] } else { moves_in(@grain.record) }
}

// The whole pixels that a part of the page reaches into.
fn pixels(start: F64, size: F64) -> Span {
  first = start.floor().to_int_clamped()
  Span { start: first, size: (start + size).ceil().to_int_clamped() - first }
}

fn boxes_of(selectors: [Str]) -> List<Box> {
  selectors
    .filter_map(selector => page.rect(selector))
    .map(rect => Box { across: pixels(rect.x, rect.width), down: pixels(rect.y, rect.height) })
}

// The label is wanted just over the pointer, and slides left as that goes right.
fn place_label(pixel: Vec2) -> Box? {
  [label, window] = boxes_of([".label", "main"]) else return none
  at = viewport.inside_window(pixel)
  (x, y) = (at.x.to_int_clamped(), at.y.to_int_clamped())
  tip = Box { across: Span { start: x - 16, size: 32 }, down: Span { start: y - 16, size: 40 } }
  wanted = Box {
    across: Span { ..label.across, start: x - label.across.size * x / max(window.across.size, 1) },
    down: Span { ..label.down, start: tip.down.start - label.down.size },
  }

  panels = boxes_of([".heading", ".zoom", ".core", ".toolbar", ".notice"])
  placement.place(wanted, window, tip, panels, boxes_of([".core .search", ".core .words"]))
}

pub view GrainLabel() {
  if @sighting is some(seen) and not pointer.hides_label {
    <Label seen={seen}/>
  }
}

view Label(seen: Sighting) {
  var spot: Box? = none

  // Its words and the panels can change size in any frame, so they're measured before each is
  // shown.
  task keep_clear {
    loop {
      await next_draw()
      @spot = place_label(seen.pixel)
      _ = await Window.next_frame()
    }
  }

  <div
    class="label panel"
    style.left="{@spot?.across.start else 0}px"
    style.top="{@spot?.down.start else 0}px"
  >
    <strong>"A grain of {seen.grain.stuff.label}"</strong>
    <span>
      "fell {seen.age.with_noun("year", "years")} ago, in the year {seen.grain.year.with_commas()}"
    </span>
    if seen.exposure is some(exposure) { <small>{describe(exposure)}</small> }
    for line in seen.moves() { <span class="moves">{line}</span> }
  </div>
}
