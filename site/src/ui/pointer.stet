// The mouse and fingers on the canvas. One uses the tool, and the wheel, two fingers or another
// button move the view. The keyboard points too, with a crosshair.
import shading { Vec2, vec2 }
import extra/gestures { Motion, Pointers }
import ../camera { Camera }

// How many pixels a key moves the crosshair.
const key_step: F32 = 10

pub var camera = Camera()

// Where the pointer is in pixels, unless it has left the canvas.
pub var pixel: Vec2? = none
pub var is_held = false
pub var has_ever_pressed = false
var is_keyed = false

// This keeps a tap that's over before the next frame.
var new_press: Vec2? = none
var pointers = Pointers.new()

pub fn take_press() -> Vec2? { @new_press.take() }

pub fn fit_camera(level: F32) {
  (width, height) = Window.size()
  @camera.fit(F32(width), F32(height), level)
}

pub fn zoom_by(growth: F64) { @camera.zoom_by(F32(growth)) }

pub fn move_view(motion: Motion) {
  (at, shift) = (vec2(F32(motion.x), F32(motion.y)), vec2(F32(motion.dx), F32(motion.dy)))
  @camera.follow(at, shift, F32(motion.scale))
}

fn follow(event: PointerEvent) {
  (@pixel, @is_keyed) = (vec2(F32(event.x), F32(event.y)), false)
}

pub fn press(event: PointerEvent) {
  @pointers.press(event)
  @has_ever_pressed = true
  follow(event)
  stop_tool()
  if event.button != 0 or @pointers.count() > 1 { return }
  if event.touch { wait_for_second_finger() } else { start_tool() }
}

// The fingers of a pinch never land quite together, and what the tool does can't be undone.
action wait_for_second_finger() {
  restart if running

  await sleep(200ms)
  start_tool()
}

fn start_tool() { (@is_held, @new_press) = (true, @pixel) }

fn stop_tool() {
  wait_for_second_finger.stop()
  @is_held = false
}

pub fn move(event: PointerEvent) {
  follow(event)
  is_for_tool = @is_held or wait_for_second_finger.running
  if @pointers.move(event) is some(motion) and not is_for_tool { move_view(motion) }
}

pub fn release(event: PointerEvent) {
  if wait_for_second_finger.running { start_tool() }
  cancel(event)
}

pub fn cancel(event: PointerEvent) {
  @pointers.cancel(event)
  stop_tool()
}

pub fn leave() { @pixel = none }

// ## The keyboard

pub fn move_by_key(right: Int, down: Int) {
  window = @camera.window
  moved = (@pixel else window / 2) + vec2(F32(right), F32(down)) * key_step
  @pixel = vec2(moved.x.clamp(0, window.x - 1), moved.y.clamp(0, window.y - 1))
  @is_keyed = true
}

pub fn press_by_key() {
  move_by_key(0, 0)
  (@new_press, @has_ever_pressed) = (@pixel, true)
}

pub view Crosshair() {
  if @is_keyed and @pixel is some(pixel) {
    <div class="crosshair" style.left="{pixel.x}px" style.top="{pixel.y}px"></div>
  }
}
