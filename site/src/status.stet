// What the page says about the world. It changes far less often than the picture does.
import ./books { Books }
import ./bus { Ride }
import ./climate { Month }
import ./ground { Ground, Place }
import ./road { place_at }
import ./works { Refusal }
import ./world { World }

// Each figure is measured afresh from the ground, in millimeters of one column.
pub data Ledger { drained: Int, settled: Int, soil_lost: Int }

fn Ledger.of(ground: Ground) -> Ledger {
  claim result.settled == result.drained and result.soil_lost == 0

  Ledger {
    drained: ground.at_first.ice - ground.columns.sum(column => column.ice()),
    settled: ground.at_first.volume - ground.columns.sum(column => column.height()),
    soil_lost: ground.at_first.soil - ground.columns.sum(column => column.soil()),
  }
}

// The first year is year 1.
pub data Status {
  year: Int,
  month: Month,
  celsius: Int,
  funds: Int,
  books: Books,
  rides: List<Ride>,
  crossings: Int,
  has_works: Bool,
  can_undo: Bool,
  is_bus_waiting: Bool,
  refusal: Refusal?,
  sags_mm: List<Int>,
  ledger: Ledger,
  place_at_pointer: Place?,
  celsius_at_pointer: F32?,
}

pub fn Status.of(world: World) -> Status {
  date = world.road.date
  Status {
    year: date.year() + 1,
    month: date.month(),
    celsius: date.weather().celsius.round().to_int_clamped(),
    funds: world.funds,
    books: world.books,
    rides: world.rides,
    crossings: world.crossings(),
    has_works: world.road.has_works(),
    can_undo: world.can_undo(),
    is_bus_waiting: world.bus?.gear is some(:waiting(_)),
    refusal: world.crew.refusal,
    sags_mm: world.road.sags_mm(),
    ledger: Ledger.of(world.road.ground),
    place_at_pointer: world.crew.pointer.map(at => place_at(at.x)),
    celsius_at_pointer: celsius_at_pointer(world),
  }
}

// The temperature of the ground under the pointer, to a tenth of a degree.
fn celsius_at_pointer(world: World) -> F32? {
  at = try world.crew.pointer
  if at.y < world.road.y_at(at.x) { return none }

  place = place_at(at.x)
  layer = world.road.ground.columns[place].layers[world.road.depth_at(place, at.y)]
  F32(layer.temperature() / 100) / 10
}
