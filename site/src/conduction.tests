import ./column { Depth }
import ./geology
import ./ground { Place }

data Spot { place: Place, depth: Depth, heat: i16 }

fn total_heat(ground: Ground) -> Int {
  ground.columns.sum(column => column.layers.sum(layer => layer.heat))
}

test "a cold spot chills its four neighbors alike" {
  var ground = geology.frozen_ground(1, 0)
  ground.warm(50, 10, -10_000)
  spread_heat(edit ground)
  expect ground.columns[50].layers[10].temperature() == -2_000
  for (place, depth) in [(49, 10), (51, 10), (50, 9), (50, 11)] {
    expect ground.columns[place].layers[depth].temperature() == -2_000
  }

  expect ground.columns[51].layers[11].temperature() == 0
}

test "spreading neither makes nor loses heat, and never overshoots" (spots: [Spot; 12]) {
  var ground = geology.frozen_ground(1, -1_000)
  for spot in spots { ground.warm(spot.place, spot.depth, Int(spot.heat) * 3) }
  (heat, before) = (total_heat(ground), temperatures(ground))

  for _ in 0..3 { spread_heat(edit ground) }
  expect total_heat(ground) == heat
  (coldest, warmest) = (before.min() else 0, before.max() else 0)
  expect temperatures(ground).all(temperature => coldest <= temperature <= warmest)
}
