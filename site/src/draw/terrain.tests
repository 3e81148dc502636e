import ../climate { Date }

// Two summers on, with a patch of gravel in one hollow and a board under it.
fn worn_road() -> Road {
  var road = Road(1, Date.first_of(0, :may))
  while road.date.ticks < Date.first_of(1, :september).ticks { road.tick() }
  (road.covers[57].gravel_mm, road.covers[57].boards) = (450, 1)
  road
}

// How many meters below level a column's soil is, worked out from its layers alone.
fn soil_y(road: Road, place: Int) -> F32 {
  F32(10_100 - road.ground.columns[place].layers.sum(layer => layer.soil + layer.ice)) / 1000
}

fn gravel_y(road: Road, place: Int) -> F32 {
  soil_y(road, place) - (if place == 57 { 0.55 } else { 0.5 })
}

test "the bus's wheels and the picture both find the road where its layers put it" {
  road = worn_road()
  drawn = strips(road)
  expect gravel_y(road, 56) > 0.1 and gravel_y(road, 2) < 0.01
  for place in 0..119 {
    for along in [F32(0.0), 0.25, 0.75] {
      x = (F32(place) + 0.5 + along) * 0.3
      y = gravel_y(road, place) * (1 - along) + gravel_y(road, place + 1) * along
      expect road.y_at(x).is_near(y, 0.0001) and strip_at(drawn, x).road.is_near(y, 0.0001)
    }
  }
}

test "the picture's layers reach from the gravel to the bedrock, with no gap between them" {
  road = worn_road()
  (drawn, all) = (strips(road), cells(road))
  for place, column in road.ground.columns {
    var y = soil_y(road, place)
    expect drawn[place].soil.is_near(y, 0.0001)
    for depth, layer in column.layers {
      cell = all[place * 32 + depth]
      expect cell.top.is_near(y, 0.0001)
      y += F32(layer.soil + layer.ice) / 1000
      expect cell.bottom.is_near(y, 0.0001)

      // A pipe is drawn down to the middle of its layer, and a press there picks that layer.
      middle = road.middle_of_layer(place, depth)
      expect middle.is_near((cell.top + cell.bottom) / 2, 0.001)
      expect road.depth_at(place, middle) == depth
    }

    expect y.is_near(bedrock_y, 0.0001)
  }
}
