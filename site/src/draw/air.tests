import test_tabs { BrowserTab, wait }
import ../page_helpers { Hand, colors_along, draw, open_page, spot_at }

with test_tabs

// How many of some points along a line are nearly white.
fn white_points(tab: BrowserTab, from: F64, to: F64, y: F64, count: Int) -> Int {
  colors = colors_along(tab, from, to, y, count)
  colors.count(color => color.r > 170 and color.g > 170 and color.b > 180)
}

test "snowflakes fall through the autumn's dark sky" {
  set_time_limit(4m)
  tab = open_page()
  wait(17s)
  draw(tab)

  // Flakes cover less than a hundredth of the sky, so it takes many points to hit one.
  expect 0 < white_points(tab, 0.0, 36.0, -6.5, 450) < 30
}

test "the plow throws snow into the air" {
  set_time_limit(4m)
  tab = open_page()
  tab.click("Plow")
  wait(22s)
  Hand.mouse.move_to(tab, spot_at(10.5, -3.0))
  draw(tab)
  expect white_points(tab, 9.5, 12.5, -1.2, 25) == 0

  Hand.mouse.put_down(tab, spot_at(10.5, -3.0))
  wait(100ms)
  draw(tab)
  expect white_points(tab, 9.5, 12.5, -1.2, 25) > 0
}
