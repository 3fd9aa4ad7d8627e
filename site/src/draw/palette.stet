// The colors of grains, as amounts of light.
import shading { Rgb, Vec2, srgb }
import ../grain { Grain, Stuff }
import ./blob { Blob }

const colors: List<Rgb> = Stuff.all.map(stuff => srgb(stuff.hex))

pub fn color_of(stuff: Stuff) -> Rgb { colors[Int(stuff)] }

// A grain that's seen through an animal's skin.
pub fn bead(grain: Grain, at: Vec2, radius: F32) -> Blob {
  Blob.ball(at, radius, color_of(grain.stuff).with_alpha(0.9))
}
