// The stick on the page: its work on the world, and the ring that shows where it is.
import shading { vec2 }
import ../seabed { Cell }
import ../stick
import ../world { World }
import ./pointer
import ./toolbar
import ./viewport { cell_under }

// The latest stir left some grains alone, for lack of oxygen.
pub var has_met_airless_mud = false

pub fn work_stick(edit world: World, path: [Cell]) {
  world.stir_with_stick(path)
  if not path.is_empty() {
    @has_met_airless_mud = path.any(cell => stick.meets_airless_mud(world.bed, cell))
  }

  if not toolbar.is_stick_chosen { @has_met_airless_mud = false }
}

pub view Ring() {
  if toolbar.is_stick_chosen and not pointer.is_pinching and pointer.pixel is some(pixel) {
    cell = cell_under(pixel)
    middle = vec2(F32(cell.x) + 0.5, F32(cell.row) + 0.5)
    at = viewport.camera.pixel_of(middle)
    radius = viewport.camera.pixel_of(middle + vec2(F32(stick.radius), 0)).x - at.x
    <div
      class="stick"
      style.left="{at.x}px"
      style.top="{at.y}px"
      style.width="{radius * 2}px"
    ></div>
  }
}
