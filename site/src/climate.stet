// The calendar and the weather. Both follow from the time alone, so a run can be repeated.
import math { tau }
import shading { cos, noise, smoothstep, vec2 }

// A tick is six hours, and every month has 30 days.
pub const ticks_per_day = 4
pub const ticks_per_month = 30 * ticks_per_day
pub const ticks_per_year = 12 * ticks_per_month

const first_mean_celsius: F32 = -6.6
const seasonal_swing: F32 = 17.5
const warming_per_year: F32 = 0.1
const most_warming: F32 = 3.0

pub table Month | title: Str {
  january       | "January"
  february      | "February"
  march         | "March"
  april         | "April"
  may           | "May"
  june          | "June"
  july          | "July"
  august        | "August"
  september     | "September"
  october       | "October"
  november      | "November"
  december      | "December"
}

// Ticks are counted from the first of January in year 0.
pub data Date { ticks: Size }

pub fn Date.first_of(year: Size, month: Month) -> Date {
  Date { ticks: year * ticks_per_year + Int(month) * ticks_per_month }
}

pub fn Date.year(self) -> Int { @ticks / ticks_per_year }

pub fn Date.month(self) -> Month { Month.all[@ticks % ticks_per_year / ticks_per_month] }

// Whether this is the first tick of that day of the month.
pub fn Date.is_day(self, month: Month, day: Int) -> Bool {
  @ticks == Date.first_of(@year(), month).ticks + (day - 1) * ticks_per_day
}

pub fn Date.is_last_of_year(self) -> Bool { @ticks % ticks_per_year == ticks_per_year - 1 }

// How much of the year has gone, in months.
pub fn Date.months(self) -> F32 { F32(@ticks % ticks_per_year) / F32(ticks_per_month) }

// How many degrees the climate has warmed since year 0.
pub fn Date.warming(self) -> F32 {
  min(F32(@ticks) / F32(ticks_per_year) * warming_per_year, most_warming)
}

// `sun` runs from 0.0 in the polar night to 1.0 at midsummer, and `storm` from 0.0 in clear weather
// to 1.0 in heavy rain or snow.
pub data Weather { celsius: F32, sun: F32, storm: F32 }

pub fn Date.weather(self) -> Weather {
  months = F32(@ticks) / F32(ticks_per_month)
  season = cos((@months() - 6.5) / 12 * tau)
  spell = noise(vec2(months * 0.9, 3.5)) - 0.5
  Weather {
    celsius: first_mean_celsius + @warming() + season * seasonal_swing + spell * 5,
    sun: 0.5 + 0.5 * cos((@months() - 5.7) / 12 * tau),
    storm: max(
      smoothstep(0.62, 0.85, noise(vec2(months * 1.3, 9.5))) * 0.6,
      first_snows(@months()),
    ),
  }
}

// Most of a winter's snow comes early, so a road that's plowed in December stays fairly clear.
fn first_snows(months: F32) -> F32 {
  smoothstep(8.9, 9.5, months) * smoothstep(11.3, 10.7, months)
}

// Converts to the thousandths of a degree that the ground is kept in.
pub fn thousandths(celsius: F32) -> Int {
  claim if -100 <= celsius <= 100 { (F64(result) - F64(celsius) * 1000).abs() < 1.1 }

  (celsius * 1000).to_int_clamped(-100_000, 100_000)
}
