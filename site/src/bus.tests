import ./climate { Date, Month }

// A road with a flat-bottomed hollow over the wedge from 16.2 m to 18 m. A meter of its ice has
// drained, and gravel makes up some of that.
fn road_with_hollow(sag_mm: Int, month: Month = :july) -> Road {
  var road = Road(1, Date.first_of(0, month))
  for place in 54..60 {
    for depth in 0..12 { road.ground.warm(place, depth, 45_000) }
    for _ in 0..12 { road.drain(place, 1_000 - road.sag_mm(place)) }
    for depth in 0..12 { road.ground.warm(place, depth, -45_000) }
    road.covers[place].gravel_mm += 1_000 - sag_mm
  }

  road
}

fn drive(edit bus: Bus, edit road: Road, seconds: Int) -> Ride? {
  for _ in 0..seconds * 60 {
    if bus.step(1.0 / 60.0, edit road) is some(ride) { return ride }
  }

  none
}

test "the ride is as good as the worst hollow allows" {
  for (sag_mm, ride) in [
    (0, Ride.smooth),
    (200, :smooth),
    (201, :bumpy),
    (600, :bumpy),
    (601, :turned_back),
  ] {
    var road = road_with_hollow(sag_mm, month: :september), bus = Bus()
    expect drive(edit bus, edit road, 20) == ride
  }
}

test "the bus waits short of a deep hollow, and goes on once it's filled" {
  var road = road_with_hollow(900), bus = Bus()
  expect drive(edit bus, edit road, 20) is none
  expect bus.gear == :waiting and 15.0 < bus.x + axle_offset < 16.2

  for place in 54..60 { road.covers[place].gravel_mm += 900 }
  expect drive(edit bus, edit road, 20) == :smooth
}

test "the bus noses into a hollow" {
  var road = road_with_hollow(500), bus = Bus()
  while bus.x + axle_offset < 17.6 { _ = bus.step(1.0 / 60.0, edit road) }
  expect bus.front.at > 0.4 and bus.rear.at == 0.0 and bus.speed < 3.0
}

test "the bus's weight squeezes out meltwater, and the road drops" {
  var road = Road(1, Date.first_of(0, :july)), bus = Bus()
  for depth in 0..6 { road.ground.warm(57, depth, 45_000) }
  expect road.sag_mm(57) == 0

  _ = drive(edit bus, edit road, 20)
  expect road.sag_mm(57) > 20
}
