// The mouse and fingers on the canvas. One uses the tool, and the wheel, two fingers or another
// button move the view. A finger that lands on a grain reads it, and doesn't sprinkle.
import browser
import shading { Vec2, vec2 }
import extra/gestures { Pointers }
import ../seabed { Cell }
import ../stick
import ./toolbar
import ./viewport { cell_under }

// All that the mouse or a finger is doing. Each new press takes the place of the one before.
type Press =
  | idle              // Nothing is down, or what's down only moves the view.
  | waiting(Drag)     // A finger will use the tool, unless it turns out to be half of a pinch.
  | using_tool(Drag)  // The tool is at work, until the press ends.
  | reading           // The label follows a finger that landed on a grain.
  | lifted(Vec2)      // That finger has left this pixel, and the label has yet to look there.
  | label_kept        // The label keeps the grain that it found there.

// The way that a press has come. It's followed with any tool, since a key can choose the stick
// halfway. `reached` is a pixel and not a cell, since the ring doesn't pass over what the view
// skips as it moves. The ring has passed over the cells `held_back`, but hasn't yet stirred them.
data Drag { pointer_id: Int, reached: Vec2, held_back: List<Cell> }

// What the tools have been asked to do since the last frame, by presses that may be over by now.
// A `tap` is for the sprinkler or the corer.
pub data Orders { tap: Vec2? = none, stick_path: List<Cell> = [] }

var press = Press.idle
var orders = Orders {}
var pointers = Pointers.new()

// Where the pointer is, unless it has left the canvas, and whether the keys put it there.
pub var pixel: Vec2? = none
pub var is_keyed = false

pub live is_using_tool = @press is :using_tool(_)
pub live is_pinching = @pointers.count() > 1
pub live keeps_label = @press is :label_kept

// The stick's ring takes the label's place as soon as a finger lands.
pub live hides_label = @is_using_tool or (@press is :waiting(_) and toolbar.is_stick_chosen)

pub fn take_orders() -> Orders { replace(edit @orders, Orders {}) }

// Where a finger that was reading has just lifted.
pub fn take_lift() -> Vec2? {
  :lifted(at) = @press else return none
  @press = :label_kept
  at
}

pub fn aim_at(at: Vec2, is_by_key: Bool = false) {
  (@pixel, @is_keyed) = (at, is_by_key)
  if @press is :lifted(_) | :label_kept { @press = :idle }
}

// A key has no press to follow, so it gives its order at once.
pub fn use_tool_once() {
  at = @pixel else return
  if toolbar.is_stick_chosen { @orders.stick_path.push(cell_under(at)) } else { @orders.tap = at }
}

// ## The canvas's events

pub fn begin(event: PointerEvent) {
  at = pixel_at(event)
  @pointers.press(event)
  aim_at(at)
  if event.button != 0 or @pointers.count() > 1 {
    @press = :idle
  } else if event.touch and toolbar.tool == :sprinkler and viewport.is_on_grain(at) {
    @press = :reading
  } else {
    @press = :waiting(Drag(event.id, at))
    if event.touch { wait_for_second_finger() } else { start_tool() }
  }
}

pub fn move(event: PointerEvent) {
  aim_at(pixel_at(event))
  if edit @press is :waiting(drag) | :using_tool(drag) { drag.follow(event) }
  order_stirring()
  if @pointers.move(event) is some(motion) and @press is :idle { viewport.move_view(motion) }
}

pub fn release(event: PointerEvent) {
  start_tool()
  cancel(event)
}

pub fn cancel(event: PointerEvent) {
  @pointers.cancel(event)
  match @press {
    :waiting(_) | :using_tool(_) => @press = :idle
    :reading => @press = if @pixel is some(at) { :lifted(at) } else { :idle }
    :idle | :lifted(_) | :label_kept => {}
  }
}

pub fn leave() { @pixel = none }

fn pixel_at(event: PointerEvent) -> Vec2 { vec2(F32(event.x), F32(event.y)) }

// ## Using the tool

// The fingers of a pinch never land quite together, and what the tool does can't be undone.
action wait_for_second_finger() {
  restart if running

  await sleep(200ms)
  start_tool()
}

// This does nothing unless a press is still waiting.
fn start_tool() {
  :waiting(drag) = @press else return
  @press = :using_tool(drag)
  if toolbar.is_stick_chosen { order_stirring() } else { @orders.tap = @pixel }
}

fn order_stirring() {
  if edit @press is :using_tool(drag) {
    @orders.stick_path.append(replace(edit drag.held_back, []))
  }
}

fn Drag.new(pointer_id: Int, at: Vec2) -> Drag {
  Drag {
    pointer_id,
    reached: at,
    held_back: if toolbar.is_stick_chosen { [cell_under(at)] } else { [] },
  }
}

fn Drag.follow(edit self, event: PointerEvent) {
  if event.id != @pointer_id { return }
  for next in pixels_passed(event) {
    if toolbar.is_stick_chosen {
      @held_back.extend(stick.path_between(cell_under(@reached), cell_under(next)))
    }

    @reached = next
  }
}

// A browser joins a frame's moves into one event, which alone would cut a quick drag's corners.
fn pixels_passed(event: PointerEvent) -> List<Vec2> {
  joined = browser.event_of(event.handle)?.as<browser.PointerEvent>()
  moves = joined?.get_coalesced_events() else []
  moves.map(step => vec2(F32(step.client_x), F32(step.client_y))) + [pixel_at(event)]
}
