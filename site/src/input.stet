// Turns the pointer's events on the canvas into orders, which wait here for the next frame.
import shading { Vec2, vec2 }
import extra/gestures { Motion }
import ./tools { Tool }

// A point runs from (0, 0) to (1, 1) across the window.
pub type Order =
  | point(Vec2?)
  | start_work(Tool)
  | stop_work
  | drag_view(from: Vec2, to: Vec2, scale: F32)

// With no tool in hand, dragging moves the view.
pub var tool: Tool? = :gravel

var orders: List<Order> = []
var pointers = gestures.Pointers.new()

// Where the pointer was last seen, and where it was last pressed.
var spot = vec2(0.5, 0.5)
var pressed_at = vec2(0.5, 0.5)

pub fn choose(chosen: Tool?) {
  if chosen != @tool { stop_work() }
  @tool = chosen
}

fn send(order: Order) { @orders.push(order) }

pub fn take_orders() -> List<Order> { replace(edit @orders, []) }

pub fn press(event: PointerEvent) {
  if event.button != 0 { return }

  @pointers.press(event)
  stop_work()
  point_at(event)
  if @pointers.count() > 1 { return }

  @pressed_at = @spot
  if event.touch { start_unless_pinching() } else { start_work() }
}

// The first finger of a pinch mustn't spend any money, so it waits a moment for a second.
action start_unless_pinching() {
  restart if running

  await sleep(150ms)
  start_work()
}

// A finger may have moved while it waited, so the stroke goes back for the part that it missed.
fn start_work() {
  in_hand = @tool else return
  send(:point(@pressed_at))
  send(:start_work(in_hand))
  send(:point(@spot))
}

fn stop_work() {
  start_unless_pinching.stop()
  send(:stop_work)
}

// Two fingers move the view, whatever is in hand.
pub fn move(event: PointerEvent) {
  if @pointers.move(event) is some(motion) and (@tool is none or motion.pointer_count > 1) {
    drag_view(event, motion)
  }

  point_at(event)
}

pub fn lift(event: PointerEvent) {
  @pointers.lift(event)
  point_at(event)
  if start_unless_pinching.running { start_work() }
  stop_work()
}

pub fn leave(event: PointerEvent) {
  @pointers.cancel(event)
  stop_work()
  send(:point(none))
}

// A stroke ends first, or the road would slide under it and be worked on by accident.
pub fn turn_wheel(event: PointerEvent) {
  event.prevent_default()
  stop_work()
  drag_view(event, gestures.wheel(event, always_zooms: true))
  point_at(event)
}

fn point_at(event: PointerEvent) {
  @spot = in_window(event, event.x, event.y)
  send(:point(@spot))
}

fn drag_view(event: PointerEvent, motion: Motion) {
  from = in_window(event, motion.x - motion.dx, motion.y - motion.dy)
  send(:drag_view(from, in_window(event, motion.x, motion.y), F32(motion.scale)))
}

fn in_window(event: PointerEvent, x: F64, y: F64) -> Vec2 {
  vec2(F32(x / max(event.width, 1.0)), F32(y / max(event.height, 1.0)))
}
