// Whether a finger, the mouse button or Space is down anywhere on the page.

var pointers = Set<Int>()
var is_space_down = false
pub live is_any_down = @is_space_down or @pointers.size > 0

pub fn press(event: PointerEvent) {
  if event.button == 0 { @pointers.add(event.id) }
}

pub fn lift(event: PointerEvent) { @pointers.swap_remove(event.id) }

pub fn press_key(event: KeyEvent) {
  if event.key == " " { @is_space_down = true }
}

pub fn lift_key(event: KeyEvent) {
  if event.key == " " { @is_space_down = false }
}

// What's let go in another window is never reported.
task let_go_on_blur {
  loop {
    await Window.wait_for(["blur"])
    (@pointers, @is_space_down) = (Set(), false)
  }
}
