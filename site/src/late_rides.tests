import test_tabs { BrowserTab, css, wait }
import ./page_helpers { book_rows, date, open_page, reading, wait_for_date }

with test_tabs

// Leaves a road alone until late in August of year 4, and then fills it as far as the money goes.
fn open_filled_late(road: Int, reached_cm: Int) -> BrowserTab {
  tab = open_page()
  for _ in 1..road {
    tab.press("n")
    tab.click("Start over")
    wait(600ms)
  }

  tab.press("f")
  wait(28s)
  wait_for_date(tab, "Year 4 | July")
  tab.press("f")
  wait_for_date(tab, "Year 4 | August")
  wait(4500ms)
  tab.press("o")
  expect reading(tab, ".shortfall").starts_with("The money reaches {reached_cm} cm")

  tab.click("Fill now")
  tab.press("escape")
  tab
}

// The dashboard's date on the first frame that has a notice of the bus.
fn date_of_notice(tab: BrowserTab, notice: Str) -> Text {
  for _ in 0..300 {
    if tab.is_visible(notice) { return date(tab) }
    wait(100ms)
  }

  panic("the page never said \"{notice}\"")
}

// The year, the ride and the fares in each of the books' two newest rows, once that date has come.
fn newest_rides(tab: BrowserTab, when: Str) -> List<Text> {
  wait_for_date(tab, when)
  tab.press("o")
  rows = [1, 2].map(
    row => reading(tab, ".books tbody tr:nth-child({row}) > :is(:nth-child(-n+2), :nth-child(4))")
  )
  tab.press("escape")
  rows
}

test "a bus that's mended late gets through in its own year, which has its ride and its fares" {
  set_time_limit(16m)
  tab = open_filled_late(3, 28)
  expect date_of_notice(tab, "A bumpy ride. Fares bring in only $4,500.") == "Year 4 | December"
  expect newest_rides(tab, "Year 5 | March") == ["Year 5 |  | $0", "Year 4 | Bumpy | $4,500"]
  expect newest_rides(tab, "Year 5 | November")
    == ["Year 5 | Turned back | $0", "Year 4 | Bumpy | $4,500"]
  expect reading(tab, ".record") == "The bus got through in 2 of 5 summers."
  expect tab.attribute(css(".marks li:nth-child(4)"), "aria-label") == "Year 4: Bumpy"

  tab.press("o")
  expect book_rows(tab).count(row => row.contains("Bumpy") or row.contains("Smooth")) == 2
}

test "a bus that turns back late does so in its own year" {
  set_time_limit(16m)
  tab = open_filled_late(2, 34)
  expect date_of_notice(tab, "The bus turned back, so there are no fares this year.")
    == "Year 4 | December"
  expect newest_rides(tab, "Year 5 | March") == ["Year 5 |  | $0", "Year 4 | Turned back | $0"]
}
