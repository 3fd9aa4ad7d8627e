// Marine snow: the grains that are still sinking.
import graphics { Fragment }
import shading { Quad, Rgb, Rgba, Vec2, exp, gray, smoothstep, vec2 }
import ../snow { Flake }
import ./palette
import ./stage { Stage }

// `seed` runs from 0 to 1. `boldness` is 1 for what an event brought, and less for everyday mud.
pub data Speck { at: Vec2, color: Rgb, seed: F32, boldness: F32 }

pub fn Speck.new(flake: Flake) -> Speck {
  (color, seed) = (palette.color_of(flake.stuff), F32(flake.shade) / 255)
  if flake.event is not none { return Speck { at: flake.at, color, seed, boldness: 1 } }
  Speck { at: flake.at, color: color.mix(gray(0.6), 0.5), seed, boldness: 0.1 + seed.powi(4) * 0.5 }
}

// A flake flutters from side to side as it sinks.
pub fn Speck.quad(self) -> Quad {
  flutter = (@at.y * (0.08 + @seed * 0.1) + @seed * 400).sin() * 1.2
  Quad.square(@at + vec2(flutter, 0), 0.9 + @boldness * 1.1)
}

pub fn Speck.color_at(self, pixel: Fragment, stage: Stage) -> Rgba {
  from_center = (pixel.uv - vec2(0.5, 0.5)).length() * 2
  body = smoothstep(0.42, 0.22, from_center) + exp(-from_center * from_center * 5) * 0.16
  light = 0.45 + stage.lamplight(@at) * 0.7
  (@color * light).with_alpha(min(body, 1) * min(@boldness * 1.3, 1))
}
