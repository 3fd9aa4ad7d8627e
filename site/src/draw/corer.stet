// The glass tube that shows where a core was taken, and the cable that it hangs from.
import shading { Vec2, rgb, rgba, vec2 }
import ../core { Core }
import ./blob { Blob }

const glass = rgba(0.75, 0.95, 1, 0.9)
const brass = rgb(0.85, 0.55, 0.18)

// `lift` is how far the tube still has to sink.
pub fn blobs(sample: Core, surface: F32, lift: F32) -> List<Blob> {
  radius = F32(core.width) / 2 + 0.4
  foot = vec2(F32(sample.left) + F32(core.width) / 2, F32(sample.bottom) + lift)
  cap = vec2(foot.x, min(F32(sample.bottom + core.length), surface) + 9 + lift)
  side = vec2(radius, 0)
  [
    rod(cap, cap + vec2(0, 400), 0.35, rgba(0.3, 0.36, 0.4, 1)),
    rod(foot + vec2(0, radius), cap - vec2(0, radius), radius, rgba(0.6, 0.9, 1, 0.07)),
    rod(foot - side, cap - side, 0.4, glass),
    rod(foot + side, cap + side, 0.4, glass),
    rod(foot - side, foot + side, 0.9, brass.opaque()),
    rod(cap, cap + vec2(0, 6), 1.6, brass.opaque()),
    rod(cap - side, cap + side, 1.9, brass.opaque()),
  ]
}

fn rod(from: Vec2, to: Vec2, radius: F32, color: shading.Rgba) -> Blob {
  Blob { from, to, radius, color }
}
