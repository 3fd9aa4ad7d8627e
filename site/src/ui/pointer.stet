// The mouse and fingers on the canvas. One uses the tool, and the wheel, two fingers or another
// button move the view. A finger that lands on a grain reads it, and doesn't sprinkle. The keyboard
// points too, with a crosshair.
import shading { Vec2, vec2 }
import extra/gestures { Motion, Pointers }
import ../camera { Camera }
import ../terrain
import ../world { World }
import ./stick_tool
import ./toolbar

// How many pixels a key moves the crosshair.
const key_step: F32 = 10

// A finger that reads is `following` until it has `lifted`, and its label is then `kept`.
type Reading = off | following | lifted(Vec2) | kept

pub var camera = Camera()

// The columns as they were last drawn, which tell a touch at once whether it's on a grain.
var heights: List<Size> = []

// Where the pointer is in pixels, unless it has left the canvas.
pub var pixel: Vec2? = none
pub var is_held = false
var is_keyed = false
var reading = Reading.off
pub live keeps_label = @reading == :kept

// This keeps a tap that's over before the next frame.
var new_press: Vec2? = none
var pointers = Pointers.new()
pub live is_pinching = @pointers.count() > 1

pub fn take_press() -> Vec2? { @new_press.take() }

// Where a finger that was reading has just lifted.
pub fn take_lift() -> Vec2? {
  :lifted(at) = @reading else return none
  @reading = :kept
  at
}

pub fn fit_to(world: World) {
  (width, height) = Window.size()
  @camera.fit(F32(width), F32(height), world.level, terrain.peak(world.bed))
  @heights = world.bed.columns.map(column => column.height())
}

pub fn zoom_by(growth: F64) { @camera.zoom_by(F32(growth)) }

pub fn allow_overhang(pixels: F32) { @camera.allow_overhang(pixels) }

pub fn show(place: Vec2, margin: F32, is_covered: fn(Camera) -> Bool) {
  @camera.show(place, margin, is_covered)
}

pub fn move_view(motion: Motion) {
  (at, shift) = (vec2(F32(motion.x), F32(motion.y)), vec2(F32(motion.dx), F32(motion.dy)))
  @camera.follow(at, shift, F32(motion.scale))
}

fn aim_at(at: Vec2, is_by_key: Bool) {
  (@pixel, @is_keyed) = (at, is_by_key)
  if @reading != :following { @reading = :off }
}

pub fn pixel_at(event: PointerEvent) -> Vec2 { vec2(F32(event.x), F32(event.y)) }

fn is_on_grain(at: Vec2) -> Bool {
  cell = terrain.cell_at(@camera.place_under(at))
  @heights.get(cell.x) is some(height) and 0 <= cell.row < height
}

pub fn press(event: PointerEvent) {
  @pointers.press(event)
  @reading = :off
  aim_at(pixel_at(event), false)
  stop_tool()
  if event.button != 0 or @pointers.count() > 1 { return }
  if event.touch and toolbar.tool == :sprinkler and is_on_grain(pixel_at(event)) {
    @reading = :following
    return
  }

  stick_tool.begin_drag(event.id, pixel_at(event))
  if event.touch { wait_for_second_finger() } else { start_tool() }
}

// The fingers of a pinch never land quite together, and what the tool does can't be undone.
action wait_for_second_finger() {
  restart if running

  await sleep(200ms)
  start_tool()
}

fn start_tool() {
  @is_held = true
  if toolbar.is_stick_chosen { stick_tool.confirm_drag() } else { @new_press = @pixel }
}

fn stop_tool() {
  wait_for_second_finger.stop()
  stick_tool.end_drag()
  @is_held = false
}

pub fn move(event: PointerEvent) {
  aim_at(pixel_at(event), false)
  stick_tool.follow(event)
  is_busy = @is_held or wait_for_second_finger.running or @reading == :following
  if @pointers.move(event) is some(motion) and not is_busy { move_view(motion) }
}

pub fn release(event: PointerEvent) {
  if wait_for_second_finger.running { start_tool() }
  cancel(event)
}

pub fn cancel(event: PointerEvent) {
  @pointers.cancel(event)
  stop_tool()
  if @reading == :following {
    @reading = if @pixel is some(at) { :lifted(at) } else { :off }
  }
}

pub fn inside_window(at: Vec2) -> Vec2 {
  vec2(at.x.clamp(0, @camera.window.x - 1), at.y.clamp(0, @camera.window.y - 1))
}

pub fn leave() { @pixel = none }

// ## The keyboard

pub fn move_by_key(right: Int, down: Int) {
  moved = (@pixel else @camera.window / 2) + vec2(F32(right), F32(down)) * key_step
  aim_at(inside_window(moved), true)
}

pub fn press_by_key() {
  move_by_key(0, 0)
  if toolbar.is_stick_chosen and @pixel is some(pixel) {
    stick_tool.stir_at(pixel)
  } else {
    @new_press = @pixel
  }
}

pub view Crosshair() {
  if @is_keyed and @pixel is some(pixel) {
    <div class="crosshair" style.left="{pixel.x}px" style.top="{pixel.y}px"></div>
  }
}
