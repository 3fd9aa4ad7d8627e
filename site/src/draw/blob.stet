// A line with round ends. Worms, legs, tentacles and swallowed grains are all made of these.
import graphics { Fragment }
import shading { Quad, Rgb, Rgba, Vec2, exp, gray, saturate, smoothstep, sqrt, vec2 }
import ./stage { Stage }

// With a `softness` of 0 it's a wet, solid thing, and with 1 it's a blur of flat color.
pub data Blob { from: Vec2, to: Vec2, radius: F32, color: Rgba, softness: F32 = 0 }

pub fn Blob.ball(at: Vec2, radius: F32, color: Rgba) -> Blob {
  Blob { from: at, to: at, radius, color }
}

pub fn Blob.blur(at: Vec2, radius: F32, color: Rgba) -> Blob {
  Blob { from: at, to: at, radius, color, softness: 1 }
}

pub fn Blob.quad(self, stage: Stage) -> Quad {
  if @from == @to { return Quad.square(@from, @radius + stage.pixel) }
  Quad.stroke(@from, @to, @radius + stage.pixel)
}

pub fn Blob.color_at(self, pixel: Fragment, stage: Stage) -> Rgba {
  (at, span) = (pixel.position_2d(), @to - @from)
  offset = at - @from - span * saturate((at - @from).dot(span) / (span.length_squared() + 0.0001))
  across = offset / @radius
  if @softness > 0 {
    return @color.rgb().with_alpha(@color.a * smoothstep(1, 0.2, across.length()))
  }

  wet(@color.rgb(), across).with_alpha(@color.a * stage.coverage(offset.length() - @radius))
}

// Lights a round body from above. `across` is 0 in its middle, and has a length of 1 at its edge.
fn wet(color: Rgb, across: Vec2) -> Rgb {
  bulge = sqrt(saturate(1 - across.length_squared()))
  glint = exp(-(across - vec2(-0.1, 0.5)).length_squared() * 14)
  color * (0.4 + bulge * 0.6 + across.y * 0.28) + gray(glint * 0.22)
}
