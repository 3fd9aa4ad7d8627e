// The mouse and fingers on the canvas. One uses the tool, and the wheel, two fingers or another
// button move the view.
import shading { Vec2, vec2 }
import extra/gestures { Motion, Pointers }
import ../camera { Camera }

pub var camera = Camera()

// Where the pointer is in pixels, unless it has left the canvas.
pub var pixel: Vec2? = none
pub var is_held = false
pub var has_ever_pressed = false

// This keeps a tap that's over before the next frame.
var new_press: Vec2? = none
var pointers = Pointers.new()

pub fn take_press() -> Vec2? { @new_press.take() }

pub fn fit_camera(level: F32) {
  (width, height) = Window.size()
  @camera.fit(F32(width), F32(height), level)
}

pub fn zoom_by(growth: F64) { @camera.zoom_by(F32(growth)) }

pub fn move_view(motion: Motion) {
  (at, shift) = (vec2(F32(motion.x), F32(motion.y)), vec2(F32(motion.dx), F32(motion.dy)))
  @camera.follow(at, shift, F32(motion.scale))
}

pub fn press(event: PointerEvent) {
  @pointers.press(event)
  @has_ever_pressed = true
  @pixel = vec2(F32(event.x), F32(event.y))
  @is_held = event.button == 0 and @pointers.count() == 1
  @new_press = if @is_held { @pixel } else { none }
}

pub fn move(event: PointerEvent) {
  @pixel = vec2(F32(event.x), F32(event.y))
  if @pointers.move(event) is some(motion) and not @is_held { move_view(motion) }
}

pub fn release(event: PointerEvent) {
  @pointers.cancel(event)
  @is_held = false
}

pub fn leave() { @pixel = none }
