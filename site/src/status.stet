// What the page says about the world. It changes far less often than the picture does.
import ./climate { Month }
import ./works { Refusal }
import ./world { World }

// The first year is year 1.
pub data Status { year: Int, month: Month, celsius: Int, funds: Int, refusal: Refusal? }

pub fn Status.of(world: World) -> Status {
  date = world.road.date
  Status {
    year: date.year() + 1,
    month: date.month(),
    celsius: date.weather().celsius.round().to_int_clamped(),
    funds: world.funds,
    refusal: world.crew.refusal,
  }
}
