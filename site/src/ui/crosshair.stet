// The keyboard's way to point at the sea, and to press it.
import shading { vec2 }
import ./pointer
import ./viewport

// How many pixels a key moves the crosshair.
const key_step: F32 = 10

pub fn move(right: Int, down: Int) {
  moved = (pointer.pixel else viewport.camera.window / 2) + vec2(F32(right), F32(down)) * key_step
  pointer.aim_at(viewport.inside_window(moved), is_by_key: true)
}

pub fn press() {
  move(0, 0)
  pointer.use_tool_once()
}

pub view Crosshair() {
  if pointer.is_keyed and pointer.pixel is some(pixel) {
    <div class="crosshair" style.left="{pixel.x}px" style.top="{pixel.y}px"></div>
  }
}
