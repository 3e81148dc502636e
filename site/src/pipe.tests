import ./geology

test "a pipe carries heat up to colder air, and never down from warmer air" {
  expect heat_carried(-25_000, -5_000) == 10_000
  expect heat_carried(-5_000, -5_000) == 0
  expect heat_carried(-2_000, -5_000) == 0
  expect heat_carried(15_000, -5_000) == 0
}

test "a pipe rests above freezing, even if its end is in warmer mud" {
  expect heat_carried(1_000, 4_000) == 0
}

test "a pipe chills its own end" {
  var ground = geology.frozen_ground(1, -5_000)
  pipe = Pipe { place: 30, depth: 9 }
  pipe.cool(edit ground, -25_000)
  expect pipe.end(ground).temperature() == -15_000
  expect ground.columns[30].layers[8].temperature() == -5_000
}
