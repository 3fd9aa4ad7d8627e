// Which side of the window the core's panel takes.
import shading { vec2 }
import ../camera { Camera }
import ../core { Core }
import ./layouts { is_upright, panel_room }

pub type Side = left | right

// How many pixels lie between the core and each side of the window.
fn room_beside(core: Core, camera: Camera) -> (F32, F32) {
  left = camera.pixel_of(vec2(F32(core.left), 0)).x
  right = camera.pixel_of(vec2(F32(core.left + core.strips.size), 0)).x
  (left, camera.window.x - right)
}

// The panel keeps to the other side of the window from the core.
fn is_on_left(core: Core, camera: Camera) -> Bool {
  (left, right) = room_beside(core, camera)
  left > camera.window.x * 0.6 or right < panel_room <= left
}

// An upright panel takes the whole width, so there's no getting out of its way.
pub fn Side.covers(self, core: Core, camera: Camera) -> Bool {
  (left, right) = room_beside(core, camera)
  not is_upright(camera.window) and (if self == :left { left } else { right }) < panel_room
}

// A panel that's held only changes sides if that uncovers the core.
pub fn side_for(core: Core, camera: Camera, held: Side?) -> Side {
  if held is some(side) {
    other = if side == :left { Side.right } else { :left }
    return if side.covers(core, camera) and not other.covers(core, camera) { other } else { side }
  }

  if is_on_left(core, camera) { :left } else { :right }
}

// How many pixels the view may go past the wall on this side, to bring the last column out from
// behind the panel. It's negative for the left wall.
pub fn Side.overhang(self, camera: Camera) -> F32 {
  if is_upright(camera.window) { return 0 }
  (panel_room + 16) * if self == :left { -1 } else { 1 }
}
