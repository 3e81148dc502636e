// What the page says about the world. It changes far less often than the picture does.
import ./bus { Ride }
import ./climate { Month }
import ./works { Refusal }
import ./world { World }

// The first year is year 1.
pub data Status {
  year: Int,
  month: Month,
  celsius: Int,
  funds: Int,
  rides: List<Ride>,
  is_bus_waiting: Bool,
  refusal: Refusal?,
}

pub fn Status.of(world: World) -> Status {
  date = world.road.date
  Status {
    year: date.year() + 1,
    month: date.month(),
    celsius: date.weather().celsius.round().to_int_clamped(),
    funds: world.funds,
    rides: world.rides,
    is_bus_waiting: world.bus?.gear == :waiting,
    refusal: world.crew.refusal,
  }
}
