// The cut face of the bed, in which every grain is a tiny pebble.
import graphics { Grid, Sampler, Texture }
import shading { Rgb, Rgba, Vec2, black, exp, floor, fract, noise, rgb, smoothstep, vec2 }
import ../seabed { Seabed, width }
import ../terrain
import ./palette { Lens }
import ./profile { Profile }
import ./stage { Stage }

// `grains` has a texel for each cell from row `bottom` up. Its alpha is the grain's shade, or 0 for
// water.
pub data Face { grains: Texture, bottom: F32 }

// Only the rows that are in view go to the GPU.
pub fn Face.new(bed: Seabed, lens: Lens, stage: Stage) -> Face {
  bottom = (stage.view.top_left.y + stage.view.size.y - 2).to_int_clamped(0)
  rows = (4 - stage.view.size.y).to_int_clamped(1, 1024)
  var texels = List.filled(width * rows, u32(0))
  for x, column in bed.columns {
    for row in bottom..min(bottom + rows, column.height()) {
      grain = column.grains[row]
      texels[(row - bottom) * width + x] = lens.texel_of(grain) | (u32(max(grain.shade, 1)) << 24)
    }
  }

  sampler = Sampler { smooth: false, mipmaps: false }
  Face { grains: graphics.create_texture(texels, width, sampler), bottom: F32(bottom) }
}

pub fn Face.color_at(self, at: Vec2, profiles: Grid<Profile>, stage: Stage) -> Rgba {
  if at.y < 0 or terrain.is_in_wall(at) { return bedrock(at).opaque() }
  here = profile.at(profiles, at.x)
  if at.y > here.surface + 12 { return shading.transparent }

  pebbles = @pebbles_at(at, stage)
  lit = pebbles.rgb() * light(at, here, stage)
  with_front_line(lit, at, here, stage).with_alpha(pebbles.a)
}

// Pebbles overlap, so a pixel shows whichever of the four nearest stands out the furthest.
fn Face.pebbles_at(self, at: Vec2, stage: Stage) -> Rgba {
  var color = black, tallest: F32 = -9
  corner = (at - vec2(0.5, 0.5)).map(floor)
  for k in 0..4 {
    cell = corner + vec2(F32(k % 2), F32(k / 2))
    grain =
      @grains.load(cell.x.to_int_clamped(0, width), (cell.y - @bottom).to_int_clamped(0, 1024))
    jitter = vec2(fract(grain.a * 37), fract(grain.a * 91)) * 0.44 + vec2(0.28, 0.28)
    offset = at - cell - jitter
    height = 0.6 + fract(grain.a * 13) * 0.16 - offset.length()
    if grain.a > 0 and height > tallest {
      (color, tallest) = (grain.rgb() * pebble_shade(grain.a, offset, height, stage), height)
    }
  }

  // The gaps between pebbles are only open to the water at the surface.
  above =
    @grains.load(at.x.to_int_clamped(0, width), (at.y + 0.7 - @bottom).to_int_clamped(0, 1024))
  color.with_alpha(if above.a > 0 { 1 } else { stage.coverage(-tallest) })
}

// A pebble is lit from above. When it's only a few pixels wide, that would just look like noise.
fn pebble_shade(shade: F32, offset: Vec2, height: F32, stage: Stage) -> F32 {
  relief = (offset.y - offset.x * 0.4) * 0.6 + smoothstep(-0.05, 0.3, height) * 0.75 - 0.6
  (0.84 + shade * 0.32) * max(1 + relief * smoothstep(0.55, 0.08, stage.pixel), 0.1)
}

// The light is warm where there's oxygen, and cool below that.
fn light(at: Vec2, here: Profile, stage: Stage) -> Rgb {
  depth = max(here.surface - at.y, 0)
  tint = rgb(0.74, 0.82, 0.98).mix(rgb(1.1, 0.96, 0.8), smoothstep(-2, 2, at.y - here.front))
  tint * (0.68 + stage.lamplight(at) * 0.2 + exp(-depth * 0.4) * 0.3)
}

// A dashed line marks the depth where the oxygen runs out. It lies on a dark band, so that it shows
// against any layer.
fn with_front_line(mud: Rgb, at: Vec2, here: Profile, stage: Stage) -> Rgb {
  // A sharp screen has finer pixels than the line should be.
  fineness = max(stage.pixel, -stage.view.size.y / 700)
  from_line = (at.y - here.front).abs() - max(fineness, 0.18)
  strength = smoothstep(1, 3, here.surface - here.front)
  band = stage.coverage(from_line - fineness * 1.8)
  dash = smoothstep(0.33, 0.27, (fract(at.x * 0.25 - stage.time * 0.2) - 0.5).abs())
  mud
    .mix(rgb(0.002, 0.008, 0.014), band * strength)
    .mix(rgb(0.25, 0.9, 1), stage.coverage(from_line) * dash * strength)
}

fn bedrock(at: Vec2) -> Rgb {
  rgb(0.012, 0.014, 0.02) * (0.5 + noise(at * 0.2) + noise(at * 0.9))
}
