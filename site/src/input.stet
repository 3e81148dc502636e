// Turns what the pointer and the keys do on the canvas into requests.
import browser
import page
import shading { Vec2, vec2 }
import extra/gestures { Motion }
import ./closings
import ./requests { send }
import ./tools { Tool }

pub table Direction | x: F32 | y: F32 {
  left              | -1     | 0
  right             | 1      | 0
  up                | 0      | -1
  down              | 0      | 1
}

// How much of the window an arrow key moves the crosshair by, and how much a key zooms.
const key_step: F32 = 1.0 / 64.0
const key_zoom: F32 = 1.25

// With no tool in hand, dragging moves the view.
pub var tool: Tool? = :gravel

var pointers = gestures.Pointers.new()

// The id of the finger, pen or mouse whose stroke is under way, or is waiting to start.
var stroke_owner: Int? = none

// Where the pointer was last seen, and where it was last pressed.
pub var spot = vec2(0.5, 0.5)
var pressed_at = vec2(0.5, 0.5)

// The keys move the same spot as the pointer does, and a crosshair then shows where it is.
var is_on_keys = false
pub live crosshair: Vec2? = if @is_on_keys { @spot } else { none }

pub fn choose(chosen: Tool?) {
  if chosen != @tool { stop_work() }
  @tool = chosen
}

pub fn press(event: PointerEvent) {
  if event.button != 0 { return }

  @pointers.press(event)
  stop_work()
  point_at(event)
  if @tool is none or not may_start_work(event) { return }

  (@stroke_owner, @pressed_at) = (event.id, @spot)
  if event.touch { start_unless_pinching() } else { start_work() }
}

fn may_start_work(press: PointerEvent) -> Bool {
  @pointers.count() == 1
    and not is_later_finger(press)
    and not closings.is_second_half(press)
    and not is_on(press, ".advice")
    and not is_on(press, ".heat-scale")
}

// Whether it's a finger that has landed while another is down, anywhere on the page.
fn is_later_finger(press: PointerEvent) -> Bool {
  press.touch and browser.event_of(press.handle)?.as<browser.PointerEvent>()?.is_primary == false
}

// The canvas hears the pointer through some words, so that it can aim, scroll and look there too.
fn is_on(press: PointerEvent, words: Str) -> Bool {
  box = page.rect(words) else return false
  0 <= press.client_x - box.x < box.width and 0 <= press.client_y - box.y < box.height
}

// The first finger of a pinch mustn't spend any money, so it waits a moment for a second.
action start_unless_pinching() {
  restart if running

  await sleep(150ms)
  start_work()
}

// A finger needn't land on the canvas to be the second of a pinch.
pub fn press_anywhere(event: PointerEvent) {
  if start_unless_pinching.running and is_later_finger(event) { stop_work() }
}

// A finger may have moved while it waited, so the stroke goes back for the part that it missed.
fn start_work() {
  in_hand = @tool else return
  send(:point(@pressed_at))
  send(:start_work(in_hand))
  send(:point(@spot))
}

pub fn stop_work() {
  start_unless_pinching.stop()
  @stroke_owner = none
  send(:stop_work)
}

// During a stroke, other pointers aren't heard until one is pressed or turns its wheel.
fn is_bystander(event: PointerEvent) -> Bool { @stroke_owner is some(id) and id != event.id }

// The world doesn't know yet of a finger that's waiting, though its tool is down.
pub live is_tool_waiting = start_unless_pinching.running

pub fn undo() {
  if not @is_tool_waiting { send(:undo) }
}

// Two fingers move the view, whatever is in hand.
pub fn move(event: PointerEvent) {
  if is_bystander(event) { return }

  if @pointers.move(event) is some(motion) and (@tool is none or motion.pointer_count > 1) {
    drag_view(event, motion)
  }

  point_at(event)
}

pub fn lift(event: PointerEvent) {
  if is_bystander(event) { return }

  @pointers.lift(event)
  point_at(event)
  if start_unless_pinching.running { start_work() }
  stop_work()
}

pub fn leave(event: PointerEvent) {
  if is_bystander(event) { return }

  @pointers.cancel(event)
  stop_work()
  send(:point(none))
}

// A stroke ends first, or the road would slide under it and be worked on by accident.
pub fn turn_wheel(event: PointerEvent) {
  event.prevent_default()
  stop_work()
  drag_view(event, gestures.wheel(event, always_zooms: true))
  point_at(event)
}

// At the edge of the window, the view moves instead of the crosshair.
pub fn steer(direction: Direction) {
  wanted = @spot + vec2(direction.x, direction.y) * key_step
  inside = wanted.map(share => share.clamp(key_step, 1 - key_step))
  if inside != wanted { send(:drag_view(wanted, inside, 1)) }
  aim(inside, by_keys: true)
}

pub fn zoom(is_closer: Bool) {
  stop_work()
  send(:drag_view(@spot, @spot, if is_closer { key_zoom } else { 1 / key_zoom }))
  aim(@spot, by_keys: true)
}

// Space spends nothing until the crosshair has shown where.
pub fn press_key(event: KeyEvent) {
  if event.key != " " or event.repeat { return }

  if @is_on_keys {
    @pressed_at = @spot
    start_work()
  } else {
    aim(@spot, by_keys: true)
  }
}

pub fn lift_key(event: KeyEvent) {
  if event.key == " " { stop_work() }
}

fn point_at(event: PointerEvent) { aim(in_window(event, event.x, event.y)) }

// A stroke doesn't pass between the keys and the pointer, which may be far apart.
fn aim(at: Vec2, by_keys: Bool = false) {
  if by_keys != @is_on_keys { stop_work() }
  (@spot, @is_on_keys) = (at, by_keys)
  send(:point(at))
}

fn drag_view(event: PointerEvent, motion: Motion) {
  from = in_window(event, motion.x - motion.dx, motion.y - motion.dy)
  send(:drag_view(from, in_window(event, motion.x, motion.y), F32(motion.scale)))
}

fn in_window(event: PointerEvent, x: F64, y: F64) -> Vec2 {
  vec2(F32(x / max(event.width, 1.0)), F32(y / max(event.height, 1.0)))
}
