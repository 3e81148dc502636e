import test_tabs { open_tab, wait }
import ./page_helpers {
  color_at, draw, is_frozen_soil, is_gravel, is_ice, is_thawed_soil, is_water, open_page,
}

with test_tabs

test "the first screen shows the road, the soil, a wedge and a pond over another" {
  tab = open_page()
  draw(tab)
  expect is_gravel(color_at(tab, 2.0, 0.25))
  expect is_thawed_soil(color_at(tab, 2.0, 0.58))
  expect is_frozen_soil(color_at(tab, 2.0, 3.0))
  expect is_ice(color_at(tab, 17.0, 3.0))
  expect is_water(color_at(tab, 24.4, 0.3))
}

test "a browser without WebGPU is told so" {
  tab = open_tab("/")
  wait(100ms)
  expect tab.is_visible("This page needs WebGPU.")
}
