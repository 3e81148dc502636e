import test_tabs { TestColor, wait }
import ../page_helpers { color_at, draw, open_page }

with test_tabs

fn is_ivory(color: TestColor) -> Bool { color.r > 190 and color.r > color.g > color.b > 110 }

test "a tusk leaves the frozen ground and stands out of the road, while the skeleton stays put" {
  set_time_limit(4m)
  tab = open_page()
  draw(tab)
  expect is_ivory(color_at(tab, 22.17, 1.55))
  skull = color_at(tab, 14.55, 6.15)
  expect skull.r > skull.b and not is_ivory(color_at(tab, 22.0, -0.75))

  wait(50s)
  draw(tab)
  expect is_ivory(color_at(tab, 22.0, -0.75)) and not is_ivory(color_at(tab, 22.17, 1.55))
}
