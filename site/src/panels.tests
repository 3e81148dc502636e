// What a press does on the words and the panels that lie over the picture.
import test_tabs { css, wait }
import ./page_helpers {
  Hand, center_of, funds, ground_at, open_paused, pixel, press_times, reading,
}

with test_tabs

test "a click on the advice or the scale buys nothing, and one on a label sinks a pipe" {
  set_time_limit(4m)
  tab = open_paused(:laptop)
  for key in ["3", "t"] { tab.press(key) }
  for (target, left) in [(".advice", 75_000), (".heat-scale", 75_000), (".depth", 66_000)] {
    Hand.mouse.click(tab, center_of(tab, css(target)))
    expect funds(tab, after: 300ms) == left
  }
}

test "a tap on the advice buys nothing" {
  set_time_limit(4m)
  tab = open_paused(:phone)
  tab.press("3")
  Hand.finger.click(tab, center_of(tab, css(".advice")))
  expect funds(tab, after: 300ms) == 75_000
}

test "Space works through the advice" {
  set_time_limit(4m)
  tab = open_paused(:laptop)
  tab.press("3")
  press_times(tab, "down", 26)
  expect tab.bounding_box(css(".crosshair")).overlaps(tab.bounding_box(css(".advice")))

  tab.press("space")
  expect funds(tab, after: 100ms) == 66_000
}

test "a stroke that began on the picture goes on across the advice" {
  set_time_limit(4m)
  tab = open_paused(:laptop)
  tab.press("2")
  advice = center_of(tab, css(".advice"))
  Hand.mouse.put_down(tab, pixel(ground_at(8.0).x, advice.y))
  for spot in [advice, pixel(ground_at(28.0).x, advice.y)] { Hand.mouse.move_to(tab, spot) }
  Hand.mouse.lift(tab)
  expect funds(tab, after: 300ms) == 43_500
}

// These are all that the two bars hold, so a panel that's added to them is tried too.
test "a press anywhere on a panel starts no work, even if it's dragged off, and one beside it does" {
  set_time_limit(16m)
  for hand in [Hand.mouse, :finger] {
    tab = open_paused(if hand == :mouse { :laptop } else { :phone })
    for key in ["3", "t"] { tab.press(key) }
    panels = tab.bounding_boxes(css("main > header > *, main > footer > *"))
    expect panels.size >= 5
    for box in panels {
      (x, y) = (box.x + box.width / 2.0, box.y + box.height / 2.0)
      for spot in [
        pixel(box.x + 2.0, y),
        pixel(box.x + box.width - 2.0, y),
        pixel(x, box.y + 2.0),
        pixel(x, box.y + box.height - 2.0),
      ] {
        hand.put_down(tab, spot)
        wait(200ms)
        hand.move_to(tab, pixel(200.0, 450.0))
        hand.lift(tab)
        expect funds(tab, after: 300ms) == 75_000
      }
    }

    scale = tab.bounding_box(css(".heat-scale"))
    hand.click(tab, pixel(scale.x + 40.0, scale.y - 2.0))
    expect funds(tab, after: 300ms) == 66_000
    tab.close()
  }
}

test "the pointer still reads the ground, and Look still drags the view, through the advice" {
  set_time_limit(4m)
  tab = open_paused(:laptop)
  for key in ["5", "t"] { tab.press(key) }
  advice = center_of(tab, css(".advice"))
  Hand.mouse.move_to(tab, advice)
  wait(100ms)
  expect reading(tab, ".heat-scale strong").starts_with("Here -")

  press_times(tab, "+", 1)
  zoomed = center_of(tab, css(".depth"))
  expect zoomed.x > 950.0
  Hand.mouse.put_down(tab, advice)
  Hand.mouse.move_to(tab, advice.moved(20.0, 0.0))
  Hand.mouse.lift(tab)
  wait(100ms)
  expect (center_of(tab, css(".depth")).x - zoomed.x - 20.0).abs() <= 1.0
}
