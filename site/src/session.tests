import test_tabs { BrowserTab, becomes_true, css, wait }
import ./page_helpers {
  Hand, Spot, center_of, color_at, draw, funds, is_gravel, is_thawed_soil, is_water, open_page,
  pause, picture_pixel, press_times, reading, resume, spot_at, wedges_on_phone,
}

with test_tabs

test "a view that's following the bus stops as soon as a finger is down" {
  set_time_limit(4m)
  tab = open_page(:phone)
  tab.click("Cooling pipe")
  wait(2s)
  pointed_at = wedges_on_phone(tab)
  Hand.finger.put_down(tab, picture_pixel(60.0, 500.0))
  expect wedges_on_phone(tab) == pointed_at
}

const middle_of_phone = picture_pixel(195.0, 390.0)

// Each hand on the picture, the mouse on a panel, and a finger on Undo, which is disabled.
fn presses_on_phone(tab: BrowserTab) -> List<(Hand, Spot)> {
  [
    (:finger, middle_of_phone),
    (:mouse, middle_of_phone),
    (:mouse, center_of(tab, css(".dashboard"))),
    (:finger, center_of(tab, "Undo")),
  ]
}

fn expect_to_hold_view(tab: BrowserTab, press: fn(), let_go: fn()) {
  pointed_at = wedges_on_phone(tab)
  press()
  expect wedges_on_phone(tab) == pointed_at

  let_go()
  expect wedges_on_phone(tab) != pointed_at
}

// Look starts no stroke, so only the press itself can stop the view.
test "whatever is held down, the view stands still until it's let go" {
  set_time_limit(32m)
  tab = open_page(:phone)
  tab.click("Look")
  for (hand, spot) in presses_on_phone(tab) {
    expect_to_hold_view(tab, () => hand.put_down(tab, spot), () => hand.lift(tab))
  }

  tab.focus(css("canvas"))
  expect_to_hold_view(tab, () => tab.key_down("space"), () => tab.key_up("space"))
}

fn expect_to_free_view_in_help(tab: BrowserTab, let_go: fn()) {
  pointed_at = wedges_on_phone(tab)
  tab.press("?")
  let_go()
  tab.press("escape")
  expect wedges_on_phone(tab) != pointed_at
}

test "a press that ends in a dialog doesn't hold the view for good" {
  set_time_limit(8m)
  tab = open_page(:phone)
  tab.click("Look")
  for (hand, spot) in presses_on_phone(tab) {
    hand.put_down(tab, spot)
    expect_to_free_view_in_help(tab, () => hand.lift(tab))
  }

  tab.focus(css("canvas"))
  tab.key_down("space")
  expect_to_free_view_in_help(tab, () => tab.key_up("space"))
}

// The tap stops the view from following the bus. That reaches the hollow at 24 m after 42 seconds.
fn open_tapped_phone() -> BrowserTab {
  tab = open_page(:phone)
  tab.click("Plow")
  tab.tap(css("canvas"))
  tab
}

fn is_bus_waiting(tab: BrowserTab) -> Bool {
  reading(tab, ".advice").starts_with("The bus can't get through.")
}

// Whether the middle of the window has a pond just above it, and the road's gravel just below.
fn has_hollow_in_middle(tab: BrowserTab, lower_by: F64 = 0.0) -> Bool {
  draw(tab)
  box = tab.bounding_box(css("canvas"))
  (x, y) = (box.width / 2.0, box.height / 2.0 + lower_by)
  is_water(tab.color_at(css("canvas"), x, y - 8.0))
    and is_gravel(tab.color_at(css("canvas"), x, y + 8.0))
}

// A phone already shows the world's whole height, so the hollow stays 70 cm below its middle.
fn phone_is_on_hollow(tab: BrowserTab) -> Bool { has_hollow_in_middle(tab, lower_by: 22.0) }

test "a phone shows the hollow that stops the bus, and then lets the player look away" {
  set_time_limit(8m)
  tab = open_tapped_phone()
  wait(45s)
  expect is_bus_waiting(tab) and funds(tab) == 83_000
  expect phone_is_on_hollow(tab)

  tab.click("Look")
  for _ in 0..2 {
    Hand.finger.put_down(tab, picture_pixel(10.0, 450.0))
    Hand.finger.move_to(tab, picture_pixel(380.0, 450.0))
    Hand.finger.lift(tab)
  }

  left_end = wedges_on_phone(tab)
  wait(2s)
  expect is_bus_waiting(tab) and not phone_is_on_hollow(tab)

  wait(7s)
  expect tab.is_visible("The bus turned back, so there are no fares this year.")
  expect wedges_on_phone(tab) == left_end
}

test "the view doesn't go to the hollow until the tool is let go" {
  set_time_limit(8m)
  tab = open_tapped_phone()
  wait(40s)
  tab.click("Insulation")
  Hand.finger.put_down(tab, middle_of_phone)
  pointed_at = wedges_on_phone(tab)
  expect not is_bus_waiting(tab)

  wait(3600ms)
  expect wedges_on_phone(tab) == pointed_at
  expect is_bus_waiting(tab) and funds(tab) == 81_650

  Hand.finger.lift(tab)
  wait(1800ms)
  expect phone_is_on_hollow(tab) and funds(tab) == 81_650
}

test "a view that's zoomed in underground comes up to the hollow, at the same zoom" {
  set_time_limit(8m)
  tab = open_page()
  Hand.mouse.move_to(tab, spot_at(0.5, 8.0))
  press_times(tab, "+", 7)
  wait(45s)
  expect has_hollow_in_middle(tab)

  // The gravel is half a meter thick, which is 50 pixels at this zoom.
  expect is_gravel(tab.color_at(css("canvas"), 450.0, 342.0))
  expect is_thawed_soil(tab.color_at(css("canvas"), 450.0, 358.0))
}

test "a view of the whole road doesn't move when the bus stops" {
  set_time_limit(8m)
  tab = open_page()
  wait(45s)
  draw(tab)
  expect is_bus_waiting(tab) and is_water(color_at(tab, 24.4, 0.3))
  expect is_gravel(color_at(tab, 2.0, 0.25)) and is_thawed_soil(color_at(tab, 2.0, 0.7))
}

// Each summer has another window, which is zoomed in on another of its corners.
test "wherever the view was left, it's on the hollow two seconds after each stop, even in a pause" {
  set_time_limit(8m)
  tab = open_page()
  for (width, height, x, y, frame_rate) in [
    (390, 780, 380.0, 620.0, 10),
    (780, 390, 5.0, 120.0, 10),
    (240, 900, 5.0, 700.0, 10),
    (1400, 300, 1390.0, 290.0, 2),
  ] {
    tab.resize(width, height)
    tab.set_frame_rate(10)
    tab.press("f")
    expect becomes_true(5s, () => not is_bus_waiting(tab))

    Hand.mouse.move_to(tab, picture_pixel(x, y))
    press_times(tab, "-", 7)
    press_times(tab, "+", 7)
    expect becomes_true(15s, () => is_bus_waiting(tab))

    pause(tab)
    tab.set_frame_rate(frame_rate)
    wait(1500ms)
    tab.set_frame_rate(10)
    wait(300ms)
    expect has_hollow_in_middle(tab)
  }
}

test "a crosshair that a glide has lifted into the sky no longer reads the ground's temperature" {
  set_time_limit(8m)
  tab = open_page()
  tab.press("t")
  tab.press("f")
  Hand.mouse.move_to(tab, spot_at(0.5, 8.0))
  press_times(tab, "+", 7)
  press_times(tab, "up", 35)
  expect reading(tab, ".heat-scale strong").starts_with("Here -")

  wait(12s)
  expect reading(tab, ".heat-scale strong") == "Point at the ground"
}

test "however the view moves under a resting crosshair, aiming there afresh changes nothing" {
  set_time_limit(8m)
  tab = open_page(:phone)
  tab.press("t")
  press_times(tab, "down", 4)

  // First it follows the bus, and then the window changes shape.
  for height in [780, 1000] {
    tab.resize(390, height)
    wait(3s)
    pause(tab)
    wait(5s)
    resting = reading(tab, ".heat-scale strong")
    for key in ["left", "right"] { press_times(tab, key, 1) }
    expect reading(tab, ".heat-scale strong") == resting
    resume(tab)
  }
}
