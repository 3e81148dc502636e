import test_tabs { BrowserTab, becomes_true, css, wait }
import ./page_helpers {
  Hand, book_rows, build, date, first_dollars, funds, is_about, open_page, open_paused, reading,
  spot_at, wait_for_date,
}

with test_tabs

// The price, and then whatever the office adds to it.
fn quote(tab: BrowserTab) -> Text { reading(tab, ".quote strong, .shortfall") }

fn quote_at(tab: BrowserTab, depth_cm: Int) -> Text {
  tab.type("Depth", "{depth_cm}")
  quote(tab)
}

test "the office prices each depth of the first hollow, down to nothing" {
  set_time_limit(4m)
  tab = open_paused()
  tab.click("Road office")
  expect reading(tab, ".order-depth") == "10 cm" and not tab.is_checked("Every June")
  expect quote_at(tab, 0) == "$22,808"
  expect quote_at(tab, 42) == "$2,072" and tab.is_enabled("Fill now")
  expect quote_at(tab, 43) == "Nothing to fill." and tab.is_disabled("Fill now")
}

test "the depth goes by single centimeters, from 0 to 60" {
  set_time_limit(4m)
  tab = open_page()
  tab.press("o")
  for (from, button, to) in [(1, "1 cm less", "0 cm"), (59, "1 cm more", "60 cm")] {
    tab.type("Depth", "{from}")
    for _ in 0..2 {
      tab.click(button)
      expect reading(tab, ".order-depth") == to
    }
  }
}

test "by keys alone, Fill now levels the first hollow for a smooth ride" {
  set_time_limit(4m)
  tab = open_page()
  for key in ["o", "home", "tab", "tab", "enter"] { tab.press(key) }
  wait(100ms)
  expect funds(tab) == 52_192 and quote(tab) == "Nothing to fill."
  expect reading(tab, ".order-funds") == "You have $52,192."
  expect book_rows(tab)[0] == "Year 1 $0 $0 $20,808 $2,000 $0 $0 $52,192 1.04 m²"

  // The keys are still the office's.
  for key in ["p", "n", "right"] { tab.press(key) }
  expect tab.count(css("dialog")) == 1 and reading(tab, ".order-depth") == "1 cm"

  tab.press("escape")
  expect tab.count(css(".depth")) == 0
  expect becomes_true(10s, () => tab.is_visible("A smooth ride. Fares bring in $8,000."))
  expect funds(tab) == 60_192
}

fn build_and_reopen(tab: BrowserTab, tool: Str, places: [F64]) {
  tab.press("escape")
  for x in places { build(tab, tool, x) }
  tab.press("o")
}

test "as the funds shrink, the office says how far they reach, and then that they don't" {
  set_time_limit(4m)
  tab = open_paused()
  build_and_reopen(tab, "Cooling pipe", [2.0, 4.0, 6.0, 8.0, 10.0, 12.0])
  expect funds(tab) == 21_000
  expect quote_at(tab, 0) == "$22,808 | The money reaches 3 cm, for $20,558."

  build_and_reopen(tab, "Cooling pipe", [14.0, 16.0])
  expect quote(tab) == "$22,808 | The money reaches 38 cm, for $2,828."
    and tab.is_enabled("Fill now")

  build_and_reopen(tab, "Insulation", [10.0])
  expect quote(tab) == "$22,808 | There isn't enough money." and tab.is_disabled("Fill now")
  expect book_rows(tab)[0] == "Year 1 $0 $0 $0 $0 $1,350 $72,000 $1,650 1.04 m²"
}

test "in a pause, a double click of Fill now pays once for the depth that the money reaches" {
  set_time_limit(4m)
  tab = open_paused()
  build_and_reopen(tab, "Cooling pipe", [2.0, 4.0, 6.0, 8.0, 10.0, 12.0, 14.0, 16.0])
  tab.double_click("Fill now")
  wait(100ms)
  expect reading(tab, ".depth") == "38 cm" and funds(tab) == 172
}

test "on a phone, the bus waits behind the office, and goes on after Fill now" {
  set_time_limit(4m)
  tab = open_page(:phone)
  wait(45s)
  tab.tap("Road office")
  wait(10s)
  expect reading(tab, ".impassable, .date dt, .date dd") == "70 cm | Year 2 | August"
  expect is_about(first_dollars(quote_at(tab, 40)), 11_100)

  tab.tap("Fill now")
  wait(100ms)
  expect reading(tab, ".depth") == "40 cm"

  tab.tap("Back to the road")
  wait(100ms)
  expect tab.count(css(".depth")) == 1 and tab.count(css(".impassable")) == 0
  expect becomes_true(8s, () => tab.is_visible("A bumpy ride. Fares bring in only $4,500."))
}

fn switch_on_every_june(tab: BrowserTab) {
  for key in ["o", "tab", "tab", "tab", "space"] { tab.press(key) }
  expect tab.is_checked("Every June")
  tab.press("escape")
}

test "at either pace, Every June spends nothing until it fills the road for the second summer" {
  set_time_limit(8m)
  for speed in [1, 4] {
    tab = open_page()
    switch_on_every_june(tab)
    if speed == 4 { tab.press("f") }
    wait(35s / speed)
    expect date(tab) == "Year 2 | June" and funds(tab) == 83_000

    wait(2s / speed)
    price = 83_000 - funds(tab)
    expect is_about(price, 40_200)
    expect tab.is_visible("The crew filled the road to 10 cm for ${price.with_commas()}.")
    expect becomes_true(15s, () => tab.is_visible("A smooth ride. Fares bring in $8,500."))

    wait_for_date(tab, "Year 2 | December")
    tab.press("o")
    (gravel, closing) = ((price - 2_000).with_commas(), (91_500 - price).with_commas())
    expect book_rows(tab)[..2] == [
      "Year 2 Smooth $4,000 $8,500 ${gravel} $2,000 $0 $0 ${closing} 0.55 m²",
      "Year 1 Bumpy $0 $4,000 $0 $0 $0 $0 $79,000 3.44 m²",
    ]
    tab.close()
  }
}

test "a road that's left for six years is beyond June's money, and a new one has a fresh office" {
  set_time_limit(8m)
  tab = open_page()
  tab.press("f")
  wait(53s)
  wait_for_date(tab, "Year 7 | February")
  tab.press("o")
  expect book_rows(tab).size == 7 + 1 and funds(tab) == 103_000
  expect is_about(first_dollars(quote_at(tab, 60)), 128_000)
  expect reading(tab, ".shortfall") == "There isn't enough money."

  tab.click("Every June")
  tab.press("escape")
  expect becomes_true(10s, () => tab.is_visible("There wasn't enough money for June's gravel."))
  expect reading(tab, ".date dd") == "June" and funds(tab) == 103_000

  tab.click("New road")
  tab.click("Start over")
  tab.click("Road office")
  expect book_rows(tab).size == 1 + 1
  expect book_rows(tab)[0].starts_with("Year 1 $0 $0 $0 $0 $0 $0 $75,000")
  expect reading(tab, ".order-depth") == "10 cm" and not tab.is_checked("Every June")
}

test "after thirty summers of pipes and June's gravel, the books go on, and their totals balance" {
  set_time_limit(64m)
  tab = open_paused()
  tab.click("Cooling pipe")
  for x in [5.5, 10.7, 17.0, 24.2, 30.7] { Hand.mouse.work_at(tab, spot_at(x, 7.0)) }
  switch_on_every_june(tab)
  tab.press("f")
  wait(280s)
  wait_for_date(tab, "Year 31 | January")
  expect reading(tab, ".record") == "The bus got through in 30 of 30 summers."

  tab.press("o")
  rows = book_rows(tab)
  expect rows.size == 32 and rows[0].starts_with("Year 31 ") and rows[30].starts_with("Year 1 ")
  totals = rows[31].words().list()[1..8].map(word => first_dollars(word))
  expect 75_000 + totals[..2].sum() - totals[2..6].sum() == totals[6] == funds(tab)
  expect funds(tab) - 4_000 > 190_000

  // The keys bring the totals into view, clear of the notice of thirty summers.
  for key in ["tab", "tab", "tab", "tab", "end"] { tab.press(key) }
  expect becomes_true(5s, () => {
    last = tab.bounding_box(css(".books tbody tr:last-child"))
    last.y + last.height < 600.0 and not last.overlaps(tab.bounding_box(css(".toast")))
  })
}

test "the help explains the office, and lists its key" {
  set_time_limit(4m)
  tab = open_page()
  tab.press("?")
  expect tab.has_text(css(".help"), "fill the whole road to a depth that you choose")
  expect tab.has_text(css(".help .shortcuts"), "Road office")
}
