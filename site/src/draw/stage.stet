// What every shader needs to know about the frame: the view, the time and the light.
import shading { Camera2d, Rgb, Vec2, exp, rgb, smoothstep, vec2 }
import ../seabed

// `pixel` is the size of one in cells. `murk` goes from 0 to 1 as the water loses its oxygen.
pub data Stage { view: Camera2d, pixel: F32, level: F32, time: F32, murk: F32 }

const lamp_height: F32 = 190

// Sunlight never gets this deep, so the only light is from three lamps that hang out of sight.
// This is how much of it reaches a place, from 0 to about 1.
pub fn Stage.lamplight(self, at: Vec2) -> F32 {
  var sum: F32 = 0
  for lamp in 0..3 {
    lamp_x = F32(seabed.width) * (0.18 + 0.32 * F32(lamp))
    from_lamp = at - vec2(lamp_x, @level + lamp_height)
    sway = (@time * 0.11 + F32(lamp) * 2.1).sin() * 0.06
    slant = from_lamp.x / max(-from_lamp.y, 1) + sway
    sum += exp(-slant * slant * 26)
  }

  sum
}

// The color of open water.
pub fn Stage.haze(self, at: Vec2) -> Rgb {
  glow = rgb(0.004, 0.05, 0.085).mix(rgb(0.05, 0.018, 0.062), @murk)
  glow * (0.14 + smoothstep(115, 5, at.y - @level))
}

// Goes from 1 inside a shape to 0 outside it, over one pixel.
pub fn Stage.coverage(self, distance: F32) -> F32 { smoothstep(@pixel, -@pixel, distance) }
