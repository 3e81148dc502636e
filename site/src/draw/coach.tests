import test_tabs { wait }
import ../page_helpers { color_at, draw, open_page }

with test_tabs

test "the bus drives along the road" {
  set_time_limit(4m)
  tab = open_page()
  draw(tab)
  (body, ahead) = (color_at(tab, 7.6, -1.1), color_at(tab, 16.8, -1.1))
  expect body.r > 220 and body.b < 80 and ahead.r < 200

  wait(1800ms)
  draw(tab)
  expect color_at(tab, 16.8, -1.1) == body and color_at(tab, 7.6, -1.1).r < 200
}
