import test_tabs { wait }
import ./page_helpers { Hand, book_rows, funds, open_page, reading, spot_at, wait_for_date }

with test_tabs

test "the books open with one year, whose settling is the help's" {
  set_time_limit(4m)
  tab = open_page()
  tab.click("Road office")
  expect reading(tab, ".books thead th")
    == "Year | Ride | Grant | Fares | Gravel | Call-outs | Insulation | Pipes | Closing funds | Settled"
  expect book_rows(tab)
    == ["Year 1 $0 $0 $0 $0 $0 $0 $75,000 1.04 m²", "Total $0 $0 $0 $0 $0 $0 $75,000 1.04 m²"]

  tab.click("Back to the road")
  tab.click("How it works")
  expect reading(tab, ".ledger dd") == "1.04 m² | 1.04 m² | 0.00 m²"
}

test "insulation that's held down over the new year is booked in both years, newest first" {
  set_time_limit(4m)
  tab = open_page()
  tab.click("Insulation")
  wait(19s)
  wait_for_date(tab, "Year 1 | December")
  Hand.mouse.put_down(tab, spot_at(3.15, 0.0))
  wait_for_date(tab, "Year 2 | January")
  Hand.mouse.move_to(tab, spot_at(4.05, 0.0))
  Hand.mouse.lift(tab)
  wait(100ms)

  tab.press("o")
  expect funds(tab) == 80_300
  expect book_rows(tab) == [
    "Year 2 $4,000 $0 $0 $0 $1,350 $0 $80,300 0.00 m²",
    "Year 1 Bumpy $0 $4,000 $0 $0 $1,350 $0 $77,650 3.44 m²",
    "Total $4,000 $4,000 $0 $0 $2,700 $0 $80,300 3.44 m²",
  ]

  tab.press("escape")
  tab.press("?")
  expect reading(tab, ".ledger dd") == "3.44 m² | 3.44 m² | 0.00 m²"
}

test "a pipe that's undone in the new year is refunded there, and leaves the totals" {
  set_time_limit(4m)
  tab = open_page()
  tab.click("Cooling pipe")
  wait(19s)
  wait_for_date(tab, "Year 1 | December")
  Hand.mouse.work_at(tab, spot_at(5.5, 3.0))
  wait_for_date(tab, "Year 2 | January")
  tab.click("Undo")
  wait(100ms)

  tab.press("o")
  expect book_rows(tab) == [
    "Year 2 $4,000 $0 $0 $0 $0 −$9,000 $83,000 0.00 m²",
    "Year 1 Bumpy $0 $4,000 $0 $0 $0 $9,000 $70,000 3.44 m²",
    "Total $4,000 $4,000 $0 $0 $0 $0 $83,000 3.44 m²",
  ]
}
