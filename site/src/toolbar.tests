import test_tabs { wait }
import ./page_helpers {
  Hand, color_at, draw, funds, is_gravel, is_water, open_page, reading, spot_at,
}

with test_tabs

test "each tool shows its price" {
  set_time_limit(4m)
  tab = open_page()
  expect reading(tab, ".tools small") == "$20,000 a m² | $1,500 a meter | $9,000 each | Free"
}

test "gravel fills the hollow, and the pond beside the road stays" {
  set_time_limit(4m)
  tab = open_page()
  Hand.mouse.work_at(tab, spot_at(24.4, -2.0), held_for: 1s)
  draw(tab)
  expect is_gravel(color_at(tab, 24.4, 0.3)) and is_water(color_at(tab, 24.4, -0.8))
  expect funds(tab) != 75_000
  expect reading(tab, ".advice") == "Hold over a hollow to fill it level."
}

test "gravel on a level road costs nothing, and the page says why for a while" {
  set_time_limit(4m)
  tab = open_page()
  Hand.mouse.work_at(tab, spot_at(2.0, 0.0))
  expect reading(tab, ".advice") == "The road is already level there."
  expect funds(tab) == 75_000

  wait(4s)
  expect reading(tab, ".advice") == "Hold over a hollow to fill it level."
}

test "insulation shows pink under the gravel, where it was dragged" {
  set_time_limit(4m)
  tab = open_page()
  tab.click("Insulation")
  Hand.mouse.drag(tab, spot_at(1.35, 0.0), spot_at(3.45, 0.0))
  draw(tab)
  foam = color_at(tab, 2.0, 0.44)
  expect foam.r > 200 and foam.g < 150 and foam.b > foam.g
  expect is_gravel(color_at(tab, 5.0, 0.44)) and funds(tab) == 70_500
}

test "a pipe goes where it's put, and glows with cold only in winter" {
  set_time_limit(4m)
  tab = open_page()
  tab.click("Cooling pipe")
  Hand.mouse.drag(tab, spot_at(2.85, 4.1), spot_at(20.0, 4.1))
  draw(tab)
  expect funds(tab) == 66_000
  (cap, beside_end) = (color_at(tab, 2.85, -3.35), color_at(tab, 3.25, 4.1))
  expect cap.r > 200 and cap.b < 100 and beside_end.b < 160

  wait(22s)
  draw(tab)
  expect color_at(tab, 3.25, 4.1).b > 200
}

test "the money runs out after eight pipes" {
  set_time_limit(4m)
  tab = open_page()
  tab.click("Cooling pipe")
  for k in 1..=9 { Hand.mouse.work_at(tab, spot_at(F64(k) * 3.0, 3.0)) }
  expect funds(tab) == 3_000
  expect reading(tab, ".advice") == "There isn't enough money. More comes each year."
}

test "the plow clears a snowbank" {
  set_time_limit(4m)
  tab = open_page()
  tab.click("Plow")
  wait(22s)
  draw(tab)
  bank = color_at(tab, 10.5, -0.7)

  Hand.mouse.drag(tab, spot_at(8.0, -3.0), spot_at(14.0, -3.0))
  draw(tab)
  expect color_at(tab, 10.5, -0.7).r < bank.r - 40
}

test "a marker shows what the tool in hand would reach" {
  set_time_limit(4m)
  tab = open_page()
  Hand.mouse.move_to(tab, spot_at(30.15, -4.0))
  draw(tab)
  marker = color_at(tab, 32.1, -0.35)
  expect marker.r > 240 and marker.g > 200 and marker.b < 130
}
