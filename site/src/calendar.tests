test "the calendar runs until the bus is late, and again on the 28th tick after it's in" {
  var calendar = Calendar.running.next(false)
  expect calendar == :running

  for is_bus_late in List.filled(100, true) + List.filled(27, false) {
    calendar = calendar.next(is_bus_late)
    expect calendar != :running
  }

  expect calendar.next(false) == :running
}
