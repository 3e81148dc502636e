import test_tabs { becomes_true, css, wait }
import ./page_helpers { Hand, date, funds, open_page, reading, spot_at, wait_for_date }

with test_tabs

test "a hollow makes the ride bumpy" {
  set_time_limit(4m)
  tab = open_page()
  expect reading(tab, ".record") == "Keep the road level for the summer bus."

  wait(9200ms)
  expect tab.is_visible("A bumpy ride. Fares bring in only $4,000.")
  expect reading(tab, ".record") == "The bus got through in 1 of 1 summer."
  expect tab.attribute(css(".marks li"), "aria-label") == "Year 1: Bumpy"
}

test "a hollow that's filled in time gives a smooth ride" {
  set_time_limit(4m)
  tab = open_page()
  Hand.mouse.work_at(tab, spot_at(24.4, -2.0), held_for: 1s)
  wait(7s)
  expect tab.is_visible("A smooth ride. Fares bring in $8,000.")
}

test "in the second summer a tusk comes up, and the bus waits at the hollow and then turns back" {
  set_time_limit(4m)
  tab = open_page()
  wait(41200ms)
  expect tab.is_visible(
    "The thaw has brought up a mammoth tusk. Sightseers will pay $500 more a summer."
  )

  wait(2800ms)
  expect reading(tab, ".advice")
    == "The bus can't get through. Fill the hollow with gravel before September."

  wait(10s)
  expect tab.is_visible("The bus turned back, so there are no fares this year.")
  expect reading(tab, ".record") == "The bus got through in 1 of 2 summers."
  expect tab.count(css(".mark-bumpy")) == 1 and tab.count(css(".mark-turned_back")) == 1
}

test "Cancel keeps a notice of fares, Start over removes it, and the new road has its own" {
  set_time_limit(4m)
  tab = open_page()
  fares = "A bumpy ride. Fares bring in only $4,000."
  wait(8500ms)
  tab.click("New road")
  tab.click("Cancel")
  expect tab.is_visible(fares)

  tab.click("New road")
  tab.click("Start over")
  expect tab.count(css(".toast")) == 0 and tab.is_focused("New road")

  wait(200ms)
  expect date(tab) == "Year 1 | July" and funds(tab) == 75_000
  expect becomes_true(10s, () => tab.count(css(".toast")) > 0)
  expect tab.is_visible(fares) and tab.count(css(".mark-bumpy")) == 1

  wait(4500ms)
  expect tab.is_visible(fares)
  wait(1s)
  expect not tab.is_visible(fares)
}

// Thirty summers are slow to play, so this reads the dashboard's record on the way.
test "the notice of thirty summers stays until the player starts over" {
  set_time_limit(64m)
  tab = open_page()
  summers = "The road has seen 30 summers, and the bus got through in 1 of them."
  tab.click("Fast forward")
  wait(280s)
  wait_for_date(tab, "Year 31 | January")
  expect reading(tab, ".record") == "The bus got through in 1 of 30 summers."
  expect tab.count(css(".marks li")) == 20
  expect tab.attribute(css(".marks li:first-child"), "aria-label") == "Year 11: Turned back"
  expect tab.attribute(css(".marks li:last-child"), "aria-label") == "Year 30: Turned back"

  wait(30s)
  expect tab.is_visible(summers)

  tab.click("New road")
  tab.click("Start over")
  expect not tab.is_visible(summers)
}
