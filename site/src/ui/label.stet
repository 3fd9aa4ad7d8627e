// A label beside the pointer, which tells the story of the grain under it.
import shading { Vec2 }
import ../grain { Grain }
import ../oxygen { Exposure, exposure_at }
import ../terrain
import ../world { World }
import ./pointer

data Sighting { pixel: Vec2, grain: Grain, age: Int, exposure: Exposure }

var sighting: Sighting? = none

pub fn look_under_pointer(world: World) { @sighting = sighting_in(world) }

fn sighting_in(world: World) -> Sighting? {
  pixel = try pointer.pixel
  cell = terrain.cell_at(pointer.camera.place_under(pixel))
  grain = try world.bed.grain_at(cell)
  Sighting { pixel, grain, age: world.year - grain.year, exposure: exposure_at(world.bed, cell) }
}

table describe(exposure: Exposure) -> Str {
  :within_reach    => "Within the animals' reach"
  :awaiting_oxygen => "Out of reach until the oxygen gets here"
  :too_deep        => "Too deep to reach, unless the bed is worn down"
}

pub view GrainLabel() {
  if @sighting is some(seen) and not pointer.is_held {
    <div
      class="label panel"
      class.below={seen.pixel.y < 100}
      style.--across="{seen.pixel.x / pointer.camera.window.x * 100}%"
      style.left="{seen.pixel.x}px"
      style.top="{seen.pixel.y}px"
    >
      <strong>"A grain of {seen.grain.stuff.label}"</strong>
      <span>
        "fell {seen.age.with_noun("year", "years")} ago, in the year {seen.grain.year.with_commas()}"
      </span>
      <small>{describe(seen.exposure)}</small>
    </div>
  }
}
