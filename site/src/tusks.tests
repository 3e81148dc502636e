import ./climate { Date }

test "frozen ground holds a tusk fast" {
  road = Road(1, Date.first_of(0, :may))
  var tusk = Tusk { place: 30, depth: 2.0, curls_left: true }
  for _ in 0..1_000 { expect not tusk.heave(road) }
  expect tusk.depth == 2.0
}

test "thawed ground lifts a tusk until it stands out of the road, and it's found once" {
  var road = Road(1, Date.first_of(0, :may))
  for depth in 0..8 { road.ground.warm(30, depth, 45_000) }
  var tusk = Tusk { place: 30, depth: 2.0, curls_left: true }, finds = 0
  for _ in 0..2_000 {
    if tusk.heave(road) {
      finds += 1

      // Its tip is then 40 cm above the gravel.
      expect (tusk.root_y(road) - 1.5).is_near(-0.4, 0.01)
    }
  }

  expect finds == 1 and tusk.root_y(road).is_near(0.25, 0.01)
}

test "every tusk starts out under the soil" (seed: u32) {
  expect buried(seed).all(tusk => tusk.depth > height and not tusk.is_found)
}
