// How a worm looks: a ringed body with bristles, the grains in its gut, and the burrow behind it.
import shading { Rgb, Vec2, black, direction, smoothstep, srgb }
import ../grain { Morsel }
import ../seabed { Seabed }
import ../terrain
import ../worm { Worm, body_length }
import ./blob { Blob }
import ./palette { Lens }

// The burrow fades as the mud closes up again.
pub fn add_burrow(edit blobs: List<Blob>, worm: Worm, bed: Seabed) {
  for k, place in worm.path {
    if place.y > terrain.height_near(bed, place.x) - 1 { continue }
    openness = smoothstep(F32(worm.path.size), F32(body_length) * 0.8, F32(k))
    blobs.push(Blob.blur(place, 1.8 + openness * 1.6, black.with_alpha(openness * 0.48)))
  }
}

pub fn add_body(edit blobs: List<Blob>, worm: Worm, gut: [Morsel], lens: Lens, time: F32) {
  joints = joints_of(worm)
  color = srgb(worm.habit.kind.hex)
  for k in 2..body_length { add_bristles(edit blobs, joints, k, color, time) }
  for k in reverse 1..=body_length {
    ring = color * (if k % 2 == 0 { 0.78 } else { 1 })
    blobs.push(Blob {
      from: joints[k],
      to: joints[k - 1],
      radius: girth(k, time),
      color: ring.opaque(),
    })
  }

  // The newest grain is nearest to the mouth.
  for index, morsel in gut {
    grain = morsel.grain
    along = F32(gut.size - index) * 0.42 + 2
    k = along.to_int_clamped(0, body_length - 1)
    place = joints[k].mix(joints[k + 1], shading.saturate(along - F32(k)))
    blobs.push(
      Blob.ball(place + direction(F32(grain.shade)) * 0.3, 0.55, lens.color_of(grain).opaque())
    )
  }

  add_feelers(edit blobs, joints, color, time)
}

// The body slides smoothly along the path, though that only gains a place for each whole cell.
fn joints_of(worm: Worm) -> List<Vec2> {
  progress = (worm.head - worm.path[0]).length()
  List.filled_by(body_length + 1, k => if k == 0 {
    worm.head
  } else {
    worm.path[k].mix(worm.path[k - 1], progress)
  })
}

// Waves of muscle run down the body, which tapers at both ends.
fn girth(joint: Size, time: F32) -> F32 {
  along = F32(joint) / F32(body_length)
  taper = smoothstep(-0.25, 0.16, along) * smoothstep(1.3, 0.6, along)
  taper * (1.9 + (F32(joint) * 0.7 - time * 7).sin() * 0.18)
}

fn add_bristles(edit blobs: List<Blob>, joints: [Vec2], k: Size, color: Rgb, time: F32) {
  if k % 2 == 1 { return }
  forward = (joints[k - 1] - joints[k]).normalize_or_zero()
  paddle = forward * ((F32(k) * 0.7 - time * 7).cos() * 0.6 - 0.5)
  for side in [F32(-1), 1] {
    tip = joints[k] + forward.perpendicular() * (side * (girth(k, time) + 0.9)) + paddle
    blobs.push(Blob { from: joints[k], to: tip, radius: 0.2, color: color.with_alpha(0.8) })
  }
}

fn add_feelers(edit blobs: List<Blob>, joints: [Vec2], color: Rgb, time: F32) {
  forward = (joints[0] - joints[2]).normalize_or_zero()
  for k in 0..4 {
    angle = (F32(k) - 1.5) * 0.5 + (time * 5 + F32(k) * 2).sin() * 0.2
    tip = joints[0] + forward.rotate(direction(angle)) * 2.8
    blobs.push(Blob { from: joints[0], to: tip, radius: 0.22, color: color.opaque() })
  }
}
