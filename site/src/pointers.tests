// Which of several fingers and the mouse may work the tool.
import test_tabs { BrowserTab, css, wait }
import ./page_helpers { Hand, Spot, center_of, funds, ground_at, open_paused, pixel }

with test_tabs

test "a nudge of the mouse neither moves nor ends a finger's stroke" {
  set_time_limit(4m)
  tab = open_paused(:laptop)
  tab.press("2")
  far = ground_at(34.0)
  Hand.mouse.move_to(tab, far)
  Hand.finger.put_down(tab, ground_at(2.0))
  expect funds(tab, after: 300ms) == 73_650

  for spot in [far.moved(1.0, 0.0), center_of(tab, css(".dashboard"))] {
    Hand.mouse.move_to(tab, spot)
    expect funds(tab, after: 300ms) == 73_650
  }

  Hand.finger.move_to(tab, ground_at(5.0))
  Hand.finger.lift(tab)
  expect funds(tab, after: 300ms) == 69_150
}

// What another pointer may do, far from a stroke. Only a press on the picture or the wheel ends it.
table Meddling   | ends_stroke: Bool {
  hover          | false
  leave          | false
  come_back      | false
  right_click    | false
  drag_off_panel | false
  press          | true
  wheel          | true
}

fn Meddling.act(self, tab: BrowserTab, other: Hand) {
  (far, dashboard) = (ground_at(34.0), center_of(tab, css(".dashboard")))
  match self {
    :hover => other.move_to(tab, ground_at(33.0))
    :leave => other.move_to(tab, dashboard)
    :come_back => for spot in [dashboard, far] { other.move_to(tab, spot) }
    :right_click => {
      tab.point_at(css("canvas"), far.x, far.y)
      tab.right_click(css("canvas"))
    }
    :drag_off_panel => {
      other.put_down(tab, dashboard)
      other.move_to(tab, far)
      other.lift(tab)
    }
    :press => other.click(tab, far)
    :wheel => tab.scroll_by(css("canvas"), 0.0, 100.0)
  }
}

// The stroke goes from 2 m to 5 m, which is 3 boards at first and 13 in all.
fn cost_of_stroke(tab: BrowserTab, owner: Hand, delay: Duration, meddle: fn()) -> Int {
  owner.put_down(tab, ground_at(2.0))
  wait(delay)
  meddle()
  wait(200ms)
  owner.move_to(tab, ground_at(5.0))
  owner.lift(tab)
  cost = 75_000 - funds(tab, after: 300ms)
  tab.press("z")
  wait(100ms)
  cost
}

test "whatever the mouse does, and however soon, a finger's stroke goes only where the finger does" {
  set_time_limit(16m)
  tab = open_paused(:laptop)
  tab.press("2")
  for meddling in Meddling.all {
    for (delay, boards_by_then) in [(50ms, 0), (300ms, 3)] {
      // A press on a panel takes the focus from the picture, if it has it, which ends any stroke.
      tab.focus("Insulation")
      Hand.mouse.move_to(tab, ground_at(34.0))
      cost = cost_of_stroke(tab, :finger, delay, () => meddling.act(tab, :mouse))
      expect cost == 450 * (if meddling.ends_stroke { boards_by_then } else { 13 })
    }
  }
}

test "whatever a finger does, the mouse's stroke goes only where the mouse does" {
  set_time_limit(8m)
  tab = open_paused(:laptop)
  tab.press("2")
  for meddling in [Meddling.drag_off_panel, :press] {
    cost = cost_of_stroke(tab, :mouse, 100ms, () => meddling.act(tab, :finger))
    expect cost == 450 * (if meddling.ends_stroke { 3 } else { 13 })
  }
}

test "once a finger's stroke is over, however it ended, the mouse aims again" {
  set_time_limit(8m)
  tab = open_paused(:laptop)
  for way in 0..3 {
    tab.press("2")
    Hand.finger.put_down(tab, ground_at(2.0))
    wait(200ms)
    match way {
      0 => Hand.finger.lift(tab)
      1 => tab.cancel_touch()
      else => {}
    }

    tab.press("1")
    Hand.mouse.move_to(tab, ground_at(24.5))
    wait(100ms)
    expect tab.count(css(".price")) == 1
    Hand.mouse.move_to(tab, ground_at(2.0))
  }
}

const ground_on_phone = pixel(150.0, 500.0)

fn open_phone_with_pipe() -> BrowserTab {
  tab = open_paused(:phone)
  tab.press("3")
  tab
}

test "a touch that's canceled while it waits buys nothing, and a tap there then sinks a pipe" {
  set_time_limit(4m)
  tab = open_phone_with_pipe()
  Hand.finger.put_down(tab, ground_on_phone)
  wait(50ms)
  tab.cancel_touch()
  expect funds(tab, after: 300ms) == 75_000

  Hand.finger.click(tab, ground_on_phone)
  expect funds(tab, after: 300ms) == 66_000
}

test "a touch that's canceled once it has started keeps its pipe, which can be undone" {
  set_time_limit(4m)
  tab = open_phone_with_pipe()
  Hand.finger.put_down(tab, ground_on_phone)
  wait(400ms)
  tab.cancel_touch()
  expect funds(tab, after: 300ms) == 66_000

  tab.tap("Undo")
  expect funds(tab, after: 300ms) == 75_000
}

// Two fingers land, one after the other. They move apart, and lift.
fn pinch(tab: BrowserTab, first: Spot, delay: Duration, second: Spot) {
  Hand.finger.put_down(tab, first)
  wait(delay)
  Hand.second_finger.put_down(tab, second)
  wait(200ms)
  apart = if first.y < second.y { 8.0 } else { -8.0 }
  Hand.finger.move_to(tab, first.moved(0.0, -apart))
  Hand.second_finger.move_to(tab, second.moved(0.0, apart))
  for hand in [Hand.finger, :second_finger] { hand.lift(tab) }
}

test "a pinch with one finger on the dashboard buys nothing, and a tap afterward sinks a pipe" {
  set_time_limit(4m)
  tab = open_phone_with_pipe()
  dashboard = center_of(tab, css(".dashboard"))
  for (first, second) in [(dashboard, ground_on_phone), (ground_on_phone, dashboard)] {
    pinch(tab, first, 50ms, second)
    expect funds(tab, after: 300ms) == 75_000
  }

  Hand.finger.click(tab, ground_on_phone)
  expect funds(tab, after: 300ms) == 66_000
}

test "a pinch whose second finger is a quarter of a second late sinks a pipe, which can be undone" {
  set_time_limit(4m)
  tab = open_phone_with_pipe()
  pinch(tab, ground_on_phone, 250ms, pixel(250.0, 560.0))
  expect funds(tab, after: 300ms) == 66_000

  tab.tap("Undo")
  expect funds(tab, after: 300ms) == 75_000
}

test "wherever another finger is, a finger works only if it has been alone for 0.15 seconds" {
  set_time_limit(16m)
  tab = open_phone_with_pipe()
  tab.press("t")
  for place in [
    "canvas",
    ".dashboard",
    ".advice",
    ".heat-scale",
    ".tools [aria-pressed=true]",
    "[aria-label=Undo]",
    ".toast",
  ] {
    // This leaves a notice showing.
    while tab.count(css(".toast")) > 0 { tab.click(css(".toast:first-child button")) }
    Hand.finger.click(tab, ground_on_phone)
    expect funds(tab, after: 300ms) == 66_000
    tab.press("z")
    wait(100ms)

    other = center_of(tab, css(place))
    for (first, delay, second, left) in [
      (other, if place == "canvas" { 140ms } else { 1s }, ground_on_phone, 75_000),
      (ground_on_phone, 140ms, other, 75_000),
      (ground_on_phone, 160ms, other, 66_000),
    ] {
      Hand.finger.put_down(tab, first)
      wait(delay)
      Hand.second_finger.put_down(tab, second)

      // The one on the ground is then alone again, but it's too late for that to count.
      hands: List<Hand> = [:finger, :second_finger]
      for hand in (if first == other { hands } else { hands.reversed() }) {
        hand.lift(tab)
        wait(200ms)
      }

      expect funds(tab, after: 300ms) == left
      tab.press("z")
    }
  }
}

test "a finger on a panel doesn't hold up the mouse, nor the mouse on a panel a finger" {
  set_time_limit(4m)
  tab = open_paused(:laptop)
  tab.press("3")
  for (resting, working, x, left) in [
    (Hand.finger, Hand.mouse, 5.5, 66_000),
    (:mouse, :finger, 10.7, 57_000),
  ] {
    resting.put_down(tab, center_of(tab, css(".dashboard")))
    working.click(tab, ground_at(x))
    resting.lift(tab)
    expect funds(tab, after: 300ms) == left
  }
}
