// Whether a press starts work, and what ends its stroke. No other code on the page decides either.
import page
import shading { Vec2 }
import ./closings
import ./input
import ./requests { send }

// The first finger of a pinch mustn't spend any money, so it waits this long for a second.
const pinch_wait = 150ms

// What's holding the tool down. A pointer is a finger, a pen or the mouse, and is known by its id.
type Holder = nothing | space | pointer(id: Int) | waiting_finger(id: Int, from: Vec2)

var holder = Holder.nothing

// The world doesn't know yet of a finger that's waiting, though its tool is down.
pub live is_finger_waiting = @holder is :waiting_finger(_, _)

// A pointer has gone down on the picture, and is aiming there.
pub fn press_pointer(press: PointerEvent) {
  if not may_start_work(press) { return }

  if press.touch {
    @holder = :waiting_finger(press.id, input.spot)
    wait_for_pinch()
  } else {
    start_work(:pointer(press.id), input.spot)
  }
}

// Space spends nothing until the crosshair has shown where.
pub fn press_space() {
  if input.crosshair is some(spot) { start_work(:space, spot) }
}

fn may_start_work(press: PointerEvent) -> Bool {
  input.tool is not none
    and input.on_picture.count() == 1
    and not input.is_later_finger(press)
    and not closings.is_second_half(press)
    and not is_on(press, ".advice")
    and not is_on(press, ".heat-scale")
}

// The canvas hears the pointer through some words, so that it can aim, scroll and look there too.
fn is_on(press: PointerEvent, words: Str) -> Bool {
  box = page.rect(words) else return false
  0 <= press.client_x - box.x < box.width and 0 <= press.client_y - box.y < box.height
}

action wait_for_pinch() {
  restart if running

  await sleep(pinch_wait)
  start_waiting_finger()
}

fn start_waiting_finger() {
  if @holder is :waiting_finger(id, from) { start_work(:pointer(id), from) }
}

// A finger may have moved while it waited, so the stroke goes back for the part that it missed.
fn start_work(by: Holder, from: Vec2) {
  tool = input.tool else return
  @holder = by
  send(:point(from))
  send(:start_work(tool))
  send(:point(input.spot))
}

// During a pointer's stroke, other pointers aren't heard until one is pressed or turns its wheel.
pub fn is_bystander(event: PointerEvent) -> Bool {
  match @holder {
    :pointer(id) | :waiting_finger(id, _) => id != event.id
    :nothing | :space => false
  }
}

// All that can end a stroke. A pointer is lost when it leaves the picture or the browser cancels
// it.
pub type Cue =
  | pointer_lifted
  | pointer_lost
  | space_lifted
  | focus_lost
  | tool_changed
  | picture_pressed
  | zoomed
  | later_finger_landed
  | pointer_aimed
  | keys_aimed

table ends_stroke(cue: Cue, held_by: Holder) -> Bool {
  _                                 | :nothing              => false
  :pointer_lifted or :pointer_lost  | _                     => true
  :space_lifted or :focus_lost      | _                     => true
  :tool_changed or :picture_pressed | _                     => true
  // The road would slide under the stroke, and be worked on by accident.
  :zoomed                           | _                     => true
  // The second finger of a pinch may land anywhere on the page, but has to be in time.
  :later_finger_landed              | :waiting_finger(_, _) => true
  :later_finger_landed              | _                     => false
  // A stroke doesn't pass between the keys and a pointer, which may be far apart.
  :pointer_aimed                    | :space                => true
  :pointer_aimed                    | _                     => false
  :keys_aimed                       | :space                => false
  :keys_aimed                       | _                     => true
}

pub fn hear(cue: Cue) {
  // A tap that's over before its wait still does its work.
  if cue == :pointer_lifted { start_waiting_finger() }

  if ends_stroke(cue, @holder) {
    @holder = :nothing
    send(:stop_work)
  }
}
