test "a date knows its year and month" {
  date = Date { ticks: Date.first_of(3, :december).ticks + ticks_per_month - 1 }
  expect (date.year(), date.month()) == (3, :december)

  next = Date { ticks: date.ticks + 1 }
  expect (next.year(), next.month()) == (4, :january)
}

test "winters freeze and summers thaw, however far ahead" (year: u16) {
  expect Date.first_of(year, :february).weather().celsius < -15.0
  expect Date.first_of(year, :august).weather().celsius > 8.0
}

test "the climate warms for thirty years, and then holds" {
  expect Date.first_of(10, :january).warming().is_near(1.0, 0.01)
  expect Date.first_of(500, :january).warming() == 3.0
}
