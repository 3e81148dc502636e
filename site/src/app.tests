import test_tabs { becomes_true, css, open_tab, wait }
import ./page_helpers {
  Hand, center_of, color_at, draw, funds, is_frozen_soil, is_gravel, is_ice, is_thawed_soil,
  is_water, open_page, pause, reading, resume, spot_at,
}

with test_tabs

test "the first screen shows the road, the soil, a wedge and a pond over another" {
  set_time_limit(4m)
  tab = open_page()
  draw(tab)
  expect is_gravel(color_at(tab, 2.0, 0.25))
  expect is_thawed_soil(color_at(tab, 2.0, 0.58))
  expect is_frozen_soil(color_at(tab, 2.0, 3.0))
  expect is_ice(color_at(tab, 17.0, 3.0))
  expect is_water(color_at(tab, 24.4, 0.3))
}

test "the README's first game runs as shown" {
  set_time_limit(4m)
  for delay in [0s, 800ms] {
    tab = open_page(:laptop)
    wait(delay)
    pause(tab)
    label = center_of(tab, css(".depth", text: "43 cm"))
    Hand.mouse.move_to(tab, label)
    wait(100ms)
    expect reading(tab, ".price") == "$20,808"

    Hand.mouse.put_down(tab, label)
    expect becomes_true(2s, () => tab.count(css(".depth, .price")) == 0)
    Hand.mouse.lift(tab)
    expect funds(tab) == 54_192

    resume(tab)
    expect becomes_true(10s, () => tab.is_visible("A smooth ride. Fares bring in $8,000."))
    expect funds(tab) == 62_192
    tab.close()
  }
}

test "a browser without WebGPU is told so" {
  set_time_limit(4m)
  tab = open_tab("/")
  wait(100ms)
  expect tab.is_visible("This page needs WebGPU.")
}

test "summer has a blue sky and green tundra, with a pond beside the hollow" {
  set_time_limit(4m)
  tab = open_page()
  draw(tab)
  (sky, tundra) = (color_at(tab, 30.0, -7.5), color_at(tab, 12.0, -1.0))
  expect sky.b > 200 and sky.r < 150
  expect tundra.g > tundra.r > tundra.b
  expect is_water(color_at(tab, 24.4, -0.8))
}

test "winter is dark, with an aurora, snowbanks, ice on the pond and frozen topsoil" {
  set_time_limit(4m)
  tab = open_page()
  wait(22s)
  draw(tab)
  sky = List.filled_by(12, k => color_at(tab, 6.0 + F64(k) * 2.0, -7.5))
  expect sky.all(color => color.r < 130) and sky.any(color => color.g > color.b + 20)

  expect is_frozen_soil(color_at(tab, 2.0, 0.7))
  expect is_ice(color_at(tab, 24.4, 0.25))

  // A bank's cut face is paler than the tundra that shows at that height where there's no bank.
  expect color_at(tab, 10.5, -0.6).r > color_at(tab, 2.0, -1.0).r + 20
}

test "the dashboard follows the calendar, and the new year adds a grant to the fares" {
  set_time_limit(4m)
  tab = open_page()
  expect reading(tab, ".dashboard dt") == "Year 1 | Air | Funds"
  expect reading(tab, ".dashboard dd") == "July | 10 °C | $75,000"

  wait(23s)
  expect reading(tab, ".date dt") == "Year 2" and reading(tab, ".date dd") == "January"
  expect reading(tab, ".air dd").starts_with("-2") and funds(tab) == 83_000
}

test "meltwater gathers on top of a wedge in August, and a year later a second pond has opened" {
  set_time_limit(4m)
  tab = open_page()
  wait(8s)
  draw(tab)
  pocket = color_at(tab, 24.4, 2.1)
  expect is_water(pocket) and pocket.r < 60 and not is_water(color_at(tab, 17.2, -0.1))

  wait(42s)
  draw(tab)
  expect is_water(color_at(tab, 17.2, -0.1)) and is_thawed_soil(color_at(tab, 24.4, 2.1))
}

test "the browser asks before a reload, once anything has been built" {
  set_time_limit(4m)
  tab = open_page()
  for asked, key in ["5", "1", "2", "3"] {
    tab.press(key)
    Hand.mouse.work_at(tab, spot_at(24.4, 3.0))
    tab.reload()
    wait(200ms)
    expect tab.browser_messages().count(message => message == "Leave site?") == asked
  }
}
