// The stick's ring, and the path that the viewer has dragged it along.
import browser
import shading { Vec2, vec2 }
import ../seabed { Cell }
import ../stick
import ../world { World }
import ./pointer
import ./toolbar
import ./viewport { cell_under }

// `pixel` is where the drag has got to. It isn't a cell, since the view may move under it, and the
// ring doesn't pass over what the view skips. A finger's path is `held_back` while it may yet be
// half of a pinch.
data Drag { pointer_id: Int, pixel: Vec2, held_back: List<Cell> }

var drag: Drag? = none
pub live is_pressed = toolbar.is_stick_chosen and @drag is not none

// Every cell that the ring has been on since the last frame, while it was pressed.
var path: List<Cell> = []

// The latest stir left some grains alone, for lack of oxygen.
pub var has_met_airless_mud = false

pub fn work_stick(edit world: World) {
  cells = replace(edit @path, [])
  world.stir_with_stick(cells)
  if not cells.is_empty() {
    @has_met_airless_mud = cells.any(cell => stick.meets_airless_mud(world.bed, cell))
  }

  if not toolbar.is_stick_chosen { @has_met_airless_mud = false }
}

pub fn stir_at(pixel: Vec2) { @path.push(cell_under(pixel)) }

pub fn begin_drag(pointer_id: Int, pixel: Vec2) {
  @drag = Drag {
    pointer_id,
    pixel,
    held_back: if toolbar.is_stick_chosen { [cell_under(pixel)] } else { [] },
  }
}

// The drag is no pinch, so its path so far is stirred.
pub fn confirm_drag() {
  if edit @drag is some(drag) { @path.append(replace(edit drag.held_back, [])) }
}

pub fn follow(event: PointerEvent) {
  if edit @drag is some(drag) and drag.pointer_id == event.id {
    for pixel in pixels_passed(event) {
      if toolbar.is_stick_chosen {
        drag.held_back.extend(stick.path_between(cell_under(drag.pixel), cell_under(pixel)))
      }

      drag.pixel = pixel
    }
  }

  if pointer.is_held { confirm_drag() }
}

// A browser joins a frame's moves into one event, which alone would cut a quick drag's corners.
fn pixels_passed(event: PointerEvent) -> List<Vec2> {
  joined = browser.event_of(event.handle)?.as<browser.PointerEvent>()
  moves = joined?.get_coalesced_events() else []
  moves.map(move => vec2(F32(move.client_x), F32(move.client_y))) + [pointer.pixel_at(event)]
}

pub fn end_drag() { @drag = none }

pub view Ring() {
  if toolbar.is_stick_chosen and not pointer.is_pinching and pointer.pixel is some(pixel) {
    cell = cell_under(pixel)
    middle = vec2(F32(cell.x) + 0.5, F32(cell.row) + 0.5)
    at = viewport.camera.pixel_of(middle)
    radius = viewport.camera.pixel_of(middle + vec2(F32(stick.radius), 0)).x - at.x
    <div
      class="stick"
      style.left="{at.x}px"
      style.top="{at.y}px"
      style.width="{radius * 2}px"
    ></div>
  }
}
