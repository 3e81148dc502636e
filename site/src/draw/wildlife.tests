import test_tabs { wait }
import ../page_helpers { colors_along, draw, open_page }

test "ducks choose the middle of each deep pond, and no shallow one" {
  strips = List.filled_by(120, place => {
    deep = max(1.0 - F32((place - 30).abs()) * 0.1, 0.0)
    shallow = max(0.3 - F32((place - 80).abs()) * 0.1, 0.0)
    Strip { soil: 0.5 + deep + shallow, road: 0.0, foam: 0.0, pond: 0.0, pond_ice: 0.0, snow: 0.0 }
  })

  expect duck_ponds(strips) == [30]
}

test "ducks swim in August, geese leave in September and caribou cross in March" with test_tabs {
  set_time_limit(4m)
  tab = open_page()
  wait(7s)
  draw(tab)
  expect colors_along(tab, 23.7, 25.0, -0.88, 30)
    .any(color => color.r > 220 and color.r > color.b > 200)

  wait(6900ms)
  draw(tab)
  expect colors_along(tab, 16.0, 24.0, -7.3, 100).any(color => color.b < 110)

  wait(13s)
  draw(tab)
  hides =
    colors_along(tab, 19.0, 30.0, -2.35, 110).count(color => 140 > color.r > color.g > color.b)
  expect hides > 15
}
