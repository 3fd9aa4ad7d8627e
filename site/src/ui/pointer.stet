// The mouse and fingers on the canvas. One uses the tool, and the wheel, two fingers or another
// button move the view. A finger that lands on a grain reads it, and doesn't sprinkle.
import shading { Vec2, vec2 }
import extra/gestures { Pointers }
import ./stick_tool
import ./toolbar
import ./viewport

// A finger that reads is `following` until it has `lifted`, and its label is then `kept`.
type Reading = off | following | lifted(Vec2) | kept

// Where the pointer is in pixels, unless it has left the canvas.
pub var pixel: Vec2? = none
pub var is_held = false
pub var is_keyed = false
var reading = Reading.off
pub live keeps_label = @reading == :kept

// This keeps a tap that's over before the next frame.
var new_press: Vec2? = none
var pointers = Pointers.new()
pub live is_pinching = @pointers.count() > 1

pub fn take_press() -> Vec2? { @new_press.take() }

// Where a finger that was reading has just lifted.
pub fn take_lift() -> Vec2? {
  :lifted(at) = @reading else return none
  @reading = :kept
  at
}

pub fn aim_at(at: Vec2, is_by_key: Bool = false) {
  (@pixel, @is_keyed) = (at, is_by_key)
  if @reading != :following { @reading = :off }
}

pub fn pixel_at(event: PointerEvent) -> Vec2 { vec2(F32(event.x), F32(event.y)) }

pub fn press(event: PointerEvent) {
  @pointers.press(event)
  @reading = :off
  aim_at(pixel_at(event))
  stop_tool()
  if event.button != 0 or @pointers.count() > 1 { return }
  if event.touch and toolbar.tool == :sprinkler and viewport.is_on_grain(pixel_at(event)) {
    @reading = :following
    return
  }

  stick_tool.begin_drag(event.id, pixel_at(event))
  if event.touch { wait_for_second_finger() } else { start_tool() }
}

// The fingers of a pinch never land quite together, and what the tool does can't be undone.
action wait_for_second_finger() {
  restart if running

  await sleep(200ms)
  start_tool()
}

fn start_tool() {
  @is_held = true
  if toolbar.is_stick_chosen { stick_tool.confirm_drag() } else { @new_press = @pixel }
}

fn stop_tool() {
  wait_for_second_finger.stop()
  stick_tool.end_drag()
  @is_held = false
}

pub fn move(event: PointerEvent) {
  aim_at(pixel_at(event))
  stick_tool.follow(event)
  is_busy = @is_held or wait_for_second_finger.running or @reading == :following
  if @pointers.move(event) is some(motion) and not is_busy { viewport.move_view(motion) }
}

pub fn release(event: PointerEvent) {
  if wait_for_second_finger.running { start_tool() }
  cancel(event)
}

pub fn cancel(event: PointerEvent) {
  @pointers.cancel(event)
  stop_tool()
  if @reading == :following {
    @reading = if @pixel is some(at) { :lifted(at) } else { :off }
  }
}

pub fn leave() { @pixel = none }

pub fn use_tool_once() {
  if toolbar.is_stick_chosen and @pixel is some(pixel) {
    stick_tool.stir_at(pixel)
  } else {
    @new_press = @pixel
  }
}
