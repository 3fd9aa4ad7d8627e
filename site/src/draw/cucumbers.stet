// How a sea cucumber looks: a clear, plump body with its meal inside, on rows of tube feet.
import graphics { Fragment }
import shading {
  Quad, Rgb, Rgba, Vec2, direction, exp, gray, noise, saturate, smoothstep, srgb, vec2,
}
import ../cucumber { Cucumber, gut_size }
import ../grain { Morsel }
import ./blob { Blob }
import ./palette { Lens, skin_hex }
import ./stage { Stage }

// A body's own x runs from -1 at the tail to 1 at the mouth, and its y runs up from its middle on
// the same scale. `forward` and `up` turn those into cells. A swimmer's body arches by `bend`.
pub data Body { middle: Vec2, forward: Vec2, up: Vec2, bend: F32, stride: F32, skin: Rgb }

const thickness: F32 = 0.36
const leg_length: F32 = 0.16

pub fn Body.new(cucumber: Cucumber) -> Body {
  // An animal that's turning round is seen end on, so it looks short, but never flat.
  length = shading.mix(thickness, 1, cucumber.facing.abs()).copysign(cucumber.facing)
  along = direction(cucumber.tilt) * cucumber.half_length
  up = vec2(-along.y, along.x)
  Body {
    middle: cucumber.at + up * (thickness + leg_length - 0.06),
    forward: along * length,
    up,
    bend: if cucumber.presence.is_swimming() { cucumber.stride.sin() * 0.25 } else { -0.1 },
    stride: cucumber.stride,
    skin: srgb(skin_hex(cucumber.species)),
  }
}

fn Body.place(self, x: F32, y: F32) -> Vec2 { @middle + @forward * x + @up * (y + @bend * x * x) }

pub fn Body.quad(self) -> Quad {
  Quad { center: @middle, across: @forward * 1.1, down: @up * 0.8 }
}

// The skin is clearest in the middle, and glows at the rim where more of it is in the way.
pub fn Body.color_at(self, pixel: Fragment, stage: Stage) -> Rgba {
  x = (pixel.uv.x * 2 - 1) * 1.1
  y = (pixel.uv.y * 2 - 1) * 0.8 - @bend * x * x
  across = y / (thickness * (1 + (x * 9 + @stride).sin() * 0.035 - x * 0.08))
  rim = (across * across + x.abs().powi(3)).sqrt()
  freckles = freckles_at(vec2(x, y) * 11) * smoothstep(0.3, 0.8, rim)
  muscles = smoothstep(0.8, 1, (across * 8 / (1.05 - saturate(x * x) * 0.6)).cos()) * 0.1
  glint = exp(-(rim - 0.76).powi(2) * 130) * smoothstep(0.45, 0.75, across)
  color = @skin * (0.55 + across * 0.25 + rim.powi(4) * 0.45 + freckles * 0.3) + gray(glint * 0.5)
  opacity = saturate(0.17 + rim.powi(3) * 0.75 + freckles * 0.35 + muscles + glint * 0.3)
  color.with_alpha(opacity * stage.coverage((rim - 1) * thickness * @up.length()))
}

// There's one freckle somewhere in each square of a grid.
fn freckles_at(at: Vec2) -> F32 {
  square = at.map(shading.floor)
  middle = square + vec2(noise(square), noise(square + vec2(31, 17))) * 0.5 + vec2(0.25, 0.25)
  smoothstep(0.24, 0.12, (at - middle).length())
}

// Everything that goes behind the skin.
pub fn add_limbs(edit blobs: List<Blob>, cucumber: Cucumber, time: F32) {
  body = Body(cucumber)
  blobs.push(Blob.blur(body.middle, cucumber.half_length * 1.6, body.skin.with_alpha(0.035)))
  body.add_legs(edit blobs)
  body.add_tentacles(edit blobs, time)
  match cucumber.species {
    :sea_pig => {
      body.add_streamer(edit blobs, 0.5, 1.15, 0.8, 0.05, time)
      body.add_streamer(edit blobs, 0.38, 1.6, 0.7, 0.045, time + 1)
      body.add_streamer(edit blobs, -0.3, 1.9, 0.6, 0.05, time + 2)
    }
    :sail_tail => body.add_streamer(edit blobs, -0.6, 2, 1.25, 0.2, time)
  }
}

fn Body.add_legs(self, edit blobs: List<Blob>) {
  for k in 0..12 {
    (x, is_near) = (F32(k) * 0.12 - 0.7, k % 2 == 0)
    phase = @stride + F32(k) * 0.55 + (if is_near { 0 } else { 3 })
    lift = max(phase.cos(), 0) * 0.06
    foot =
      @place(x * 1.08 + phase.sin() * 0.09, lift - thickness - leg_length + 0.06 - @bend * x * x)
    color = (@skin * (if is_near { 0.9 } else { 0.4 })).opaque()
    knee = @place(x, -thickness * 0.78)
    blobs.push(Blob { from: knee.mix(foot, 0.4), to: foot, radius: @up.length() * 0.036, color })
    blobs.push(Blob { from: knee, to: knee.mix(foot, 0.4), radius: @up.length() * 0.052, color })
  }
}

// The tentacles dab the mud in turn, and curl back to the mouth.
fn Body.add_tentacles(self, edit blobs: List<Blob>, time: F32) {
  for k in 0..6 {
    reach = direction(-1.75 + F32(k) * 0.3) * (0.27 + (time * 4 + F32(k) * 2.3).sin() * 0.08)
    tip = @place(0.93 + reach.x, -0.08 + reach.y)
    blobs.push(Blob { from: @place(0.93, -0.08), to: tip, radius: 0.45, color: @skin.opaque() })
    blobs.push(Blob.ball(tip, 0.85, @skin.mix(gray(1), 0.3).opaque()))
  }
}

// A feeler or a sail, which stands on the back at x, leans at an angle, and trails in the current.
fn Body.add_streamer(
  self,
  edit blobs: List<Blob>,
  x: F32,
  angle: F32,
  length: F32,
  width: F32,
  time: F32,
) {
  var at = vec2(x, thickness * 0.7)
  for k in 0..14 {
    along = F32(k) / 14
    next =
      at + direction(angle + along * (0.5 + (time * 1.5 - along * 3).sin() * 0.4)) * (length / 14)
    blobs.push(Blob {
      from: @place(at.x, at.y),
      to: @place(next.x, next.y),
      radius: @up.length() * width * (1 - along * 0.85),
      color: (@skin * (0.6 + along * 0.4)).opaque(),
    })

    at = next
  }
}

// The gut winds from the mouth to the tail, with the newest grain first. It's drawn over the skin,
// which would otherwise hide the grains' colors.
pub fn Body.add_meal(self, edit blobs: List<Blob>, gut: [Morsel], lens: Lens) {
  for index, morsel in gut {
    along = min(F32(gut.size - index) / F32(gut_size), 1)
    loop_offset = direction(along * 17) * (along * (1 - along) * 0.62)
    place = @place(0.86 - along * 1.7 + loop_offset.x * 0.8, loop_offset.y * 1.2 - 0.03)
    blobs.push(Blob.ball(place, 0.95, lens.color_of(morsel.grain).with_alpha(0.85)))
  }
}
