// Life that doesn't dig the mud: sea pens on the plain, and jellyfish far off in the water. It has
// no state, since the time and the oxygen alone say how it looks.
import graphics { Fragment }
import shading { Quad, Rgba, Vec2, direction, exp, mix, modulo, random, rgb, smoothstep, vec2 }
import ../seabed { Seabed }
import ../terrain
import ./blob { Blob }
import ./stage { Stage }
import ./water

const sea_width = F32(seabed.width)
pub const pen_count = 15
const pen_joints = 14

// The pens are numbered from the horizon toward the viewer.
fn remoteness(pen: Size) -> F32 { mix(0.68, 0.16, F32(pen) / F32(pen_count)) }

pub fn pen_foot(pen: Size, bed: Seabed, level: F32) -> Vec2 {
  x = shading.fract(F32(pen) * 0.618 + random(pen) * 0.05 + 0.02) * sea_width
  vec2(x, mix(terrain.height_near(bed, x, radius: 30), level + water.horizon, remoteness(pen)))
}

// Sea pens draw back into the mud when the oxygen fails.
pub fn sea_pens(bed: Seabed, stage: Stage) -> List<Blob> {
  var blobs = List<Blob>()
  if stage.murk > 0.97 { return blobs }
  for pen in 0..pen_count {
    add_pen(edit blobs, pen, pen_foot(pen, bed, stage.level), stage)
  }

  blobs
}

// A pen is a feather on a stalk, and pulses of its own light run up it.
fn add_pen(edit blobs: List<Blob>, pen: Size, foot: Vec2, stage: Stage) {
  size = (1 - remoteness(pen)).powi(2) * (1 - stage.murk) * (2.6 + random(pen + 50))
  flesh = rgb(0.62, 0.24, 0.2).mix(stage.haze(foot) * 1.6, smoothstep(-0.15, 0.7, remoteness(pen)))
  var at = foot
  for joint in 0..pen_joints {
    along = F32(joint) / F32(pen_joints)
    up = direction(
      1.57 - along * (0.3 + (stage.time * 0.6 + foot.x * 0.03 - along * 2).sin() * 0.3)
    )
    blobs.push(Blob { from: at, to: at + up * size, radius: size * 0.19, color: flesh.opaque() })
    at += up * size
    if joint < 4 { continue }

    pulse = max((stage.time * 0.8 + F32(pen) * 2.4 - along * 2).sin(), 0).powi(24)
    color = (flesh + rgb(0.1, 0.9, 0.8) * (pulse * size * 0.4)).with_alpha(0.85)
    for side in [F32(-1), 1] {
      frond = up.rotate(direction(side)) * (size * 2.2 * ((along - 0.16) * 3.6).sin())
      blobs.push(Blob { from: at, to: at + frond, radius: size * 0.2, color })
    }
  }
}

// `beat` is the angle that the bell has reached in its cycle.
pub data Jelly { at: Vec2, radius: F32, beat: F32 }

// Each crosses the sea slowly, and starts again once it's out of sight.
pub fn jellies(level: F32, time: F32) -> List<Jelly> {
  List.filled_by(5, k => {
    beat = time * (1.5 + random(k) * 0.6) + F32(k)
    x = modulo(F32(k) * 97 + (beat + beat.sin() * 0.7) * (0.5 + F32(k) * 0.12), sea_width + 60) - 30
    y = level + 52 + random(k + 9) * 24 + (beat * 0.05).sin() * 7
    Jelly { at: vec2(x, y), radius: 2.6 + F32(k) * 0.7, beat }
  })
}

pub fn Jelly.quad(self) -> Quad { Quad.square(@at - vec2(1, 2) * @radius, @radius * 3.6) }

pub fn Jelly.color_at(self, pixel: Fragment, stage: Stage) -> Rgba {
  // x and y are in bell radii, with y running up through the bell.
  local = (pixel.position_2d() - @at).rotate(direction(0.45)) / @radius
  (y, sway) = (local.y, (local.y * 1.4 + @beat).sin() * min(local.y, 0) * 0.08)
  x = (local.x + sway) * (1 + (@beat + y).sin() * 0.13)
  from_center = vec2(x, y * 1.1).length()
  bell = smoothstep(1, 0.9, from_center) * smoothstep(-0.2, -0.05, y) * (0.25 + from_center.powi(4))
  heart = exp(-vec2(x, y * 1.5 - 0.4).length_squared() * 6)
  threads = smoothstep(0.6, 1, (x * 15).cos()) * smoothstep(0.95, 0.8, x.abs())
  trailing = threads * smoothstep(0, -0.2, y) * smoothstep(-5, 0, y) * 0.3
  color = rgb(0.06, 0.3, 0.5) * (bell + trailing) + rgb(0.6, 0.1, 0.25) * heart
  color.with_alpha((1 - stage.murk) * (0.7 + @beat.sin() * 0.2))
}
