// The clicks and taps that have just closed a dialog or a notice. If one is the first half of a
// double click, the second half lands on the picture, where it mustn't buy anything.
import browser

// A second half comes this soon, and this near.
const double_click_ms = 500.0
const double_click_pixels = 30.0

// `holder` is the dialog or the notice that was clicked. A dialog's backdrop is part of it.
data Click { holder: Element, x: F64, y: F64, time_ms: F64 }

fn Click.has_just_closed(self, now_ms: F64) -> Bool {
  not @holder.is_connected and now_ms - @time_ms <= double_click_ms
}

var clicks: List<Click> = []

// This captures each click, since one that removes its own element isn't heard as it bubbles.
task hear_clicks { document.on_click(event => hear(event), capture: true) }

fn hear(event: browser.PointerEvent) {
  // A key or the page itself may press a button, and that's no click of the player's.
  if event.detail == 0 { return }

  holder = event.target_element?.closest("dialog, .toast") else return
  note(Click { holder, x: event.client_x, y: event.client_y, time_ms: window.performance.now() })
}

// A click that turns out to close nothing is forgotten, before a key can close its holder.
action note(click: Click) {
  restart if running

  @clicks.push(click)
  await sleep(1ms)
  @clicks.retain(kept => kept.has_just_closed(click.time_ms))
}

// This goes by when the press happened, since a new road keeps the page too busy to hear it then.
pub fn is_second_half(press: PointerEvent) -> Bool {
  @clicks.any(click => {
    distance = (press.client_x - click.x).hypot(press.client_y - click.y)
    click.has_just_closed(press.time_stamp) and distance <= double_click_pixels
  })
}
