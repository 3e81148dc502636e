// How fast the date moves, and when it waits for the bus.
import shading { mix, smoothstep }
import ./climate { Date }

// Summer has more to watch, so it passes more slowly. A year takes about 40 seconds.
const summer_ticks_per_second: F32 = 22.0
const winter_ticks_per_second: F32 = 56.0

// A year that has waited for the bus ends this long after it's in. That's half a second, which is
// more than any frame, so the page tells of the ride while the year is still its own.
const ticks_after_late_ride = 28

pub fn ticks_per_second(date: Date) -> F32 {
  months = date.months()
  summer = smoothstep(4.3, 5.3, months) * smoothstep(9.3, 8.3, months)
  mix(winter_ticks_per_second, summer_ticks_per_second, summer)
}

// A ride ends in the year in which it set out, so the calendar waits for a bus that's still out at
// the end of December. The ticks that fall due meanwhile aren't made up.
pub type Calendar = running | waiting_for_bus | ending_late(ticks_since_ride: Int)

// What the calendar does on the next tick.
pub fn Calendar.next(self, is_bus_late: Bool) -> Calendar {
  if is_bus_late { return :waiting_for_bus }

  match self {
    :waiting_for_bus => :ending_late(1)
    :ending_late(ticks) if ticks + 1 < ticks_after_late_ride => :ending_late(ticks + 1)
    :ending_late(_) | :running => :running
  }
}
