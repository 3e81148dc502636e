import test_tabs { wait }
import ../page_helpers { color_at, draw, open_page }

test "things lean toward a hollow, and stand straight on level ground" {
  strips = List.filled_by(120, place => {
    soil = 0.5 + (if 60 <= place < 80 { F32(0.6) } else { 0.0 })
    Strip { soil, road: 0.0, foam: 0.0, pond: 0.0, pond_ice: 0.0, snow: 0.0 }
  })

  expect footing(strips, 18.0, 0.1).1 > 0.3 and footing(strips, 24.0, 0.1).1 < -0.3
  expect footing(strips, 5.0, 0.1) == (vec2(5.0, -road_width - 0.1), 0.0)
}

test "a spruce, a pole and a willow stand by the road, and the willow turns yellow" with test_tabs {
  set_time_limit(4m)
  tab = open_page()
  draw(tab)
  (spruce, pole, willow) =
    (color_at(tab, 12.8, -2.0), color_at(tab, 14.1, -2.0), color_at(tab, 30.9, -1.3))
  expect spruce.r < 70 and spruce.r < spruce.g < 120
  expect 140 > pole.r > pole.g > pole.b

  // A willow's leaves are a bluer green than the moss behind them.
  expect willow.g > willow.r + 25 and (willow.r - willow.b).abs() < 10

  wait(13s)
  draw(tab)
  turned = color_at(tab, 30.9, -1.3)
  expect turned.r > turned.g > turned.b * 2
}
