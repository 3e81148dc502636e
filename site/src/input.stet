// Hears the pointers and the keys. It keeps track of what's down and where the tool is aimed, and
// moves the view. What any of that means for a stroke is up to strokes.stet.
import browser
import shading { Vec2, vec2 }
import extra/gestures { Motion }
import ./requests { send }
import ./strokes
import ./tools { Tool }

pub table Direction | x: F32 | y: F32 {
  left              | -1     | 0
  right             | 1      | 0
  up                | 0      | -1
  down              | 0      | 1
}

// How much of the window an arrow key moves the crosshair by, and how much a key zooms.
const key_step: F32 = 1.0 / 64.0
const key_zoom: F32 = 1.25

// With no tool in hand, dragging moves the view.
pub var tool: Tool? = :gravel

// Where the tool is aimed. The keys move the same spot as a pointer does, and a crosshair then
// shows where it is.
pub var spot = vec2(0.5, 0.5)
var is_aimed_by_keys = false
pub live crosshair: Vec2? = if @is_aimed_by_keys { @spot } else { none }

// Three records say which pointers are down, since each has a job that the others can't do.
// - `on_picture` turns its pointers' moves into drags and pinches, so it mustn't have one that was
//   pressed on a panel.
// - `on_page` has those too, since any press holds the view still. It forgets them all when the
//   window loses the focus, or one that's let go elsewhere would hold the view for good.
// - The browser's own, which `is_later_finger` asks, tells fingers from the mouse and forgets none.
pub var on_picture = gestures.Pointers.new()
var on_page = Set<Int>()

var is_space_down = false
pub live is_any_down = @is_space_down or @on_page.size > 0

// Whether it's a finger that has landed while another is down, anywhere on the page.
pub fn is_later_finger(press: PointerEvent) -> Bool {
  press.touch and browser.event_of(press.handle)?.as<browser.PointerEvent>()?.is_primary == false
}

task let_go_on_blur {
  loop {
    await Window.wait_for(["blur"])
    (@on_page, @is_space_down) = (Set(), false)
  }
}

// These four hear the whole page. An event on the picture reaches them after the canvas's handler.
pub fn press_anywhere(event: PointerEvent) {
  if event.button == 0 { @on_page.add(event.id) }
  if is_later_finger(event) { strokes.hear(:later_finger_landed) }
}

pub fn lift_anywhere(event: PointerEvent) { @on_page.swap_remove(event.id) }

pub fn press_key_anywhere(event: KeyEvent) {
  if event.key == " " { @is_space_down = true }
}

pub fn lift_key_anywhere(event: KeyEvent) {
  if event.key == " " { @is_space_down = false }
}

pub fn press_picture(event: PointerEvent) {
  if event.button != 0 { return }

  @on_picture.press(event)
  strokes.hear(:picture_pressed)
  aim_by_pointer(event)
  strokes.press_pointer(event)
}

// Two fingers move the view, whatever is in hand.
pub fn move_over_picture(event: PointerEvent) {
  if strokes.is_bystander(event) { return }

  if @on_picture.move(event) is some(motion) and (@tool is none or motion.pointer_count > 1) {
    drag_view(event, motion)
  }

  aim_by_pointer(event)
}

pub fn lift_from_picture(event: PointerEvent) {
  if strokes.is_bystander(event) { return }

  @on_picture.lift(event)
  aim_by_pointer(event)
  strokes.hear(:pointer_lifted)
}

pub fn leave_picture(event: PointerEvent) {
  if strokes.is_bystander(event) { return }

  @on_picture.cancel(event)
  strokes.hear(:pointer_lost)
  send(:point(none))
}

pub fn turn_wheel(event: PointerEvent) {
  event.prevent_default()
  strokes.hear(:zoomed)
  drag_view(event, gestures.wheel(event, always_zooms: true))
  aim_by_pointer(event)
}

// If there's no crosshair yet, Space brings it up.
pub fn press_key_on_picture(event: KeyEvent) {
  if event.key != " " or event.repeat { return }

  strokes.press_space()
  if not @is_aimed_by_keys { aim_by_keys(@spot) }
}

pub fn lift_key_on_picture(event: KeyEvent) {
  if event.key == " " { strokes.hear(:space_lifted) }
}

pub fn blur_picture() { strokes.hear(:focus_lost) }

pub fn choose(chosen: Tool?) {
  if chosen != @tool { strokes.hear(:tool_changed) }
  @tool = chosen
}

// At the edge of the window, the view moves instead of the crosshair.
pub fn steer(direction: Direction) {
  wanted = @spot + vec2(direction.x, direction.y) * key_step
  inside = wanted.map(share => share.clamp(key_step, 1 - key_step))
  if inside != wanted { send(:drag_view(wanted, inside, 1)) }
  aim_by_keys(inside)
}

pub fn zoom(is_closer: Bool) {
  strokes.hear(:zoomed)
  send(:drag_view(@spot, @spot, if is_closer { key_zoom } else { 1 / key_zoom }))
  aim_by_keys(@spot)
}

fn aim_by_pointer(event: PointerEvent) {
  strokes.hear(:pointer_aimed)
  (@spot, @is_aimed_by_keys) = (in_window(event, event.x, event.y), false)
  send(:point(@spot))
}

fn aim_by_keys(at: Vec2) {
  strokes.hear(:keys_aimed)
  (@spot, @is_aimed_by_keys) = (at, true)
  send(:point(@spot))
}

fn drag_view(event: PointerEvent, motion: Motion) {
  from = in_window(event, motion.x - motion.dx, motion.y - motion.dy)
  send(:drag_view(from, in_window(event, motion.x, motion.y), F32(motion.scale)))
}

fn in_window(event: PointerEvent, x: F64, y: F64) -> Vec2 {
  vec2(F32(x / max(event.width, 1.0)), F32(y / max(event.height, 1.0)))
}
