import ./climate { Date, Month }

// A road with a flat-bottomed hollow over the wedge from 16.2 m to 18 m. A meter of its ice has
// drained, and gravel makes up some of that.
fn road_with_hollow(sag_mm: Int, month: Month = :july) -> Road {
  var road = Road(1, Date.first_of(0, month))
  for place in 54..60 {
    for depth in 0..12 { road.ground.warm(place, depth, 45_000) }
    for _ in 0..12 { road.drain(place, 1_000 - road.sag_mm(place)) }
    for depth in 0..12 { road.ground.warm(place, depth, -45_000) }
    road.covers[place].gravel_mm += 1_000 - sag_mm
  }

  road
}

fn drive(edit bus: Bus, edit road: Road, seconds: Int) -> Ride? {
  for _ in 0..seconds * 60 {
    if bus.step(1.0 / 60.0, edit road) is some(ride) { return ride }
  }

  none
}

test "the ride is as good as the worst hollow allows" {
  for (sag_mm, ride) in [
    (0, Ride.smooth),
    (200, :smooth),
    (201, :bumpy),
    (600, :bumpy),
    (601, :turned_back),
  ] {
    var road = road_with_hollow(sag_mm, month: :september), bus = Bus()
    expect drive(edit bus, edit road, 20) == ride
  }
}

test "the bus waits short of a deep hollow, and goes on once it's filled" {
  var road = road_with_hollow(900), bus = Bus()
  expect drive(edit bus, edit road, 20) is none
  expect bus.gear == :waiting(54) and 15.0 < bus.x + axle_offset < 16.2

  for place in 54..60 { road.covers[place].gravel_mm += 900 }
  expect drive(edit bus, edit road, 20) == :smooth
}

test "the bus noses into a hollow" {
  var road = road_with_hollow(500), bus = Bus()
  while bus.x + axle_offset < 17.6 { _ = bus.step(1.0 / 60.0, edit road) }
  expect bus.front.at > 0.4 and bus.rear.at == 0.0 and bus.speed < 3.0
}

test "the bus's weight squeezes out meltwater, and the road drops" {
  var road = Road(1, Date.first_of(0, :july)), bus = Bus()
  for depth in 0..6 { road.ground.warm(57, depth, 45_000) }
  expect road.sag_mm(57) == 0

  _ = drive(edit bus, edit road, 20)
  expect road.sag_mm(57) > 20
}

// Drives until the front wheels are at `x`, and then takes gravel away to leave a 601 mm hollow.
fn give_way_when_front_is_at(x: F32, edit bus: Bus, edit road: Road) {
  while bus.x + axle_offset < x { _ = bus.step(1.0 / 60.0, edit road) }
  road.covers[57].gravel_mm -= 601 - road.sag_mm(57)
}

// The hollow is from 17.1 m to 17.4 m. It opens too near to brake for, under the front wheels,
// between the axles, and under the rear wheels.
const fronts: [F32; 4] = [16.9, 17.15, 18.5, 20.35]

test "a hollow that passes 60 cm under the bus stops it, until it's filled" {
  var road = road_with_hollow(0), bus = Bus()
  give_way_when_front_is_at(fronts[each(0..4)], edit bus, edit road)
  front = bus.x + axle_offset
  expect drive(edit bus, edit road, 20) is none
  expect bus.gear == :waiting(57) and bus.x + axle_offset <= max(front, 17.1)

  road.covers[57].gravel_mm += 1
  expect drive(edit bus, edit road, 20) == :bumpy
}

test "a hollow that passes 60 cm under the bus in September turns it back" {
  var road = road_with_hollow(0, month: :september), bus = Bus()
  give_way_when_front_is_at(fronts[each(0..4)], edit bus, edit road)
  expect drive(edit bus, edit road, 20) == :turned_back
}

test "a hollow that opens behind the rear wheels doesn't matter" {
  var road = road_with_hollow(0), bus = Bus()
  give_way_when_front_is_at(20.65, edit bus, edit road)
  expect drive(edit bus, edit road, 20) == :smooth
}

test "the bus is stopped by a hollow that its own weight takes past 60 cm" {
  var road = road_with_hollow(598), bus = Bus()
  for depth in 0..12 { road.ground.warm(57, depth, 45_000) }
  expect drive(edit bus, edit road, 20) is none
  expect bus.gear == :waiting(57) and place_at(bus.x + axle_offset) == 57 and road.sag_mm(57) > 600
}

test "a bus that has stopped rests on the road under each axle" {
  var road = road_with_hollow(0), bus = Bus()
  for place in 0..57 { road.covers[place].gravel_mm -= place * 8 }
  road.covers[57].gravel_mm -= 700
  _ = drive(edit bus, edit road, 20)

  // The road falls by 8 mm in each 30 cm, from the middle of the first column.
  (rear, front) = (bus.x - 1.6 - 0.15, bus.x + 1.6 - 0.15)
  expect bus.gear == :waiting(57) and 15.0 < front < 16.8
  expect bus.rear.at.is_near(rear / 0.3 * 0.008, 0.001)
  expect bus.front.at.is_near(front / 0.3 * 0.008, 0.001)
}

test "the bus drives into sight before it waits at a hollow in the first column" {
  var road = Road(1, Date.first_of(0, :july)), bus = Bus()
  road.covers[0].gravel_mm = 0
  for depth in 0..32 { road.ground.warm(0, depth, 45_000) }
  for _ in 0..32 { road.drain(0, 601 - road.sag_mm(0)) }
  for depth in 0..32 { road.ground.warm(0, depth, -45_000) }
  expect road.sag_mm(0) == 601 and drive(edit bus, edit road, 20) is none

  // Its nose is a meter ahead of the front wheels.
  expect bus.gear == :waiting(0) and -1.0 < bus.x + axle_offset < 0.0
}

test "a hollow that opens in the last column, once the bus has left the road, doesn't matter" {
  var road = Road(1, Date.first_of(0, :july)), bus = Bus()
  while bus.x - axle_offset < 36.1 { _ = bus.step(1.0 / 60.0, edit road) }
  road.covers[119].gravel_mm -= 201
  expect drive(edit bus, edit road, 20) == :smooth
}

test "the bus waits for the first deep column from its rear wheels on, until it next stops" {
  var road = road_with_hollow(0), bus = Bus()
  give_way_when_front_is_at(19.8, edit bus, edit road)
  for place in [54, 59] { road.covers[place].gravel_mm -= 900 }
  expect bus.waits_for(road) is none

  _ = drive(edit bus, edit road, 1)
  spot = bus.waits_for(road) else panic("the bus didn't stop")
  expect spot.x.is_near(17.25, 0.001) and spot.y.is_near(0.601, 0.001)

  road.covers[57].gravel_mm += 1
  _ = drive(edit bus, edit road, 1)
  expect bus.gear == :waiting(57)
}
