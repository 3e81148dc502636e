import ./world_helpers { road_with_a_hollow }

fn fill(depth_cm: DepthCm, price: Size) -> Fill? { Fill { depth_cm, price } }

test "an order pays for the gravel under its depth and one call-out, or else nothing" {
  expect quote([0, 250, 101, 100], 10, 9_000) == Quote { price: 2_906, fill: fill(10, 2_906) }
  expect quote([0, 250, 101, 100], 25, 9_000) == Quote { price: 0, fill: none }
  expect quote([-30, 0], 0, 9_000) == Quote { price: 0, fill: none }
}

test "short funds go to the least depth that they cover, to the dollar" {
  expect quote([250, 150], 10, 3_200).fill == fill(10, 3_200)
  expect quote([250, 150], 10, 3_199) == Quote { price: 3_200, fill: fill(11, 3_080) }
  expect quote([250, 150], 10, 2_060).fill == fill(24, 2_060)
}

test "short funds don't go to a depth that needs no gravel, or beyond 60 cm" {
  expect quote([250, 150], 10, 2_059) == Quote { price: 3_200, fill: none }
  expect quote([900], 10, 3_800).fill == fill(60, 3_800)
  expect quote([900], 10, 3_799).fill is none
}

test "an order leaves the road and its ponds as a pour by hand to that depth would" (
  depth_cm: DepthCm,
  budget: u16,
) {
  var road = road_with_a_hollow(), funds: Size = budget
  var by_hand = copy road, purse: Size = budget
  if carry_out(depth_cm, edit road, edit funds).fill is some(done) {
    purse -= 2_000
    for place in 0..column_count {
      sag_mm = by_hand.sag_mm(place)
      if sag_mm <= done.depth_cm * 10 { continue }
      works.lay_gravel(edit by_hand.covers[place], edit purse, sag_mm, sag_mm - done.depth_cm * 10)
    }
  }

  expect road.covers == by_hand.covers and road.ground == by_hand.ground and funds == purse

  // So a second press, before the office has caught up, is free.
  expect carry_out(depth_cm, edit road, edit funds).fill is none
}
