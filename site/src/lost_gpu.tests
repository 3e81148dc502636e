// What the page does while the browser has taken its GPU away.
import test_tabs { css, wait }
import ./page_helpers {
  Hand, build, color_at, draw, funds, ground_at, is_ice, open_page, open_paused, reading, spot_at,
}

with test_tabs

test "the world outlasts the loss of the GPU" {
  set_time_limit(4m)
  tab = open_page()
  wait(9s)
  tab.lose_gpu()
  wait(10s)
  draw(tab)
  expect funds(tab) == 79_000
  expect is_ice(color_at(tab, 17.0, 3.0))
}

test "a click while there's no picture buys nothing, then or once it's back" {
  set_time_limit(4m)
  tab = open_paused(:laptop)
  tab.press("3")
  tab.lose_gpu(missing_for: 1s)
  wait(200ms)
  Hand.mouse.click(tab, ground_at(5.5))
  wait(4s)
  draw(tab)
  ground = ground_at(17.0)
  expect is_ice(tab.color_at(css("canvas"), ground.x, ground.y)) and funds(tab) == 75_000

  Hand.mouse.click(tab, ground_at(5.5))
  expect funds(tab, after: 100ms) == 66_000
}

test "a stroke ends with the picture, and can be undone before that's back" {
  set_time_limit(4m)
  tab = open_paused()
  tab.press("2")
  Hand.mouse.put_down(tab, spot_at(2.0, 3.0))
  wait(100ms)
  tab.lose_gpu()
  wait(200ms)
  Hand.mouse.move_to(tab, spot_at(15.0, 3.0))
  expect funds(tab, after: 100ms) == 73_650

  tab.press("z")
  expect funds(tab, after: 100ms) == 75_000
}

test "a Fill now isn't lost with the GPU" {
  set_time_limit(4m)
  tab = open_page()
  tab.press("o")
  tab.type("Depth", "0")
  tab.lose_gpu()
  wait(200ms)
  tab.click("Fill now")
  wait(100ms)
  expect funds(tab) == 52_192 and reading(tab, ".quote") == "Nothing to fill."
}

test "an Undo isn't lost with the GPU" {
  set_time_limit(4m)
  tab = open_page()
  build(tab, "Cooling pipe", 5.5)
  tab.lose_gpu()
  wait(200ms)
  tab.click("Undo")
  wait(100ms)
  expect funds(tab) == 75_000 and tab.is_visible("Undone. You got back $9,000.")
  expect tab.is_disabled("Undo")
}

test "a new road that's confirmed while the GPU is away is there when it comes back" {
  set_time_limit(4m)
  tab = open_page()
  wait(9s)
  tab.click("New road")
  tab.lose_gpu()
  wait(200ms)
  tab.click("Start over")
  wait(8s)
  expect funds(tab) == 75_000 and tab.count(css(".marks li")) == 0
}

// The GPU goes for a second, and the page looks for it every two.
test "whenever the GPU goes, a confirmed new road replaces the old one" {
  set_time_limit(4m)
  tab = open_page()
  tab.press("3")
  for step_before_loss in 0..3 {
    Hand.mouse.work_at(tab, spot_at(5.0, 3.0))
    expect funds(tab) == 66_000

    if step_before_loss == 0 { tab.lose_gpu(missing_for: 1s) }
    tab.press("n")
    if step_before_loss == 1 { tab.lose_gpu(missing_for: 1s) }
    tab.click("Start over")
    if step_before_loss == 2 { tab.lose_gpu(missing_for: 1s) }
    wait(3s)
    expect funds(tab) == 75_000
  }
}

// The pointer keeps the first summer's notice up, until the second's tusk and hollow have theirs.
test "whatever the page is saying about a road goes with it, even while the GPU is away" {
  set_time_limit(8m)
  for loses_gpu in [false, true] {
    tab = open_page()
    tab.press("f")
    wait(2500ms)
    tab.hover(css(".toast"))
    wait(8500ms)
    expect tab.count(css(".toast")) == 2 and tab.count(css(".advice.urgent")) == 1

    tab.press("n")
    if loses_gpu { tab.lose_gpu() }
    tab.click("Start over")
    expect reading(tab, ".toast, .advice") == "Hold over a hollow to fill it level."
    expect reading(tab, ".record") == "Keep the road level for the summer bus."
    tab.close()
  }
}
