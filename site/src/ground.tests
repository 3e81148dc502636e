import ./layer { Layer }

// Every column has two layers of soil over layers that are two thirds ice.
fn icy_ground() -> Ground {
  layers =
    List.filled_by(column.layer_count, depth => Layer.frozen(if depth < 2 { 0 } else { 200 }, 0))
  Ground(List.filled(column_count, Column(layers)))
}

fn thaw(edit ground: Ground, place: Place, depths: [Depth]) {
  for depth in depths { ground.warm(place, depth, 60_000) }
}

test "the surface drops when meltwater drains, and not when the ice melts" {
  var ground = icy_ground()
  thaw(edit ground, 7, [0, 1, 2])
  expect ground.columns[7].meltwater() == 200 and ground.columns[7].height() == 9_600

  expect ground.drain(7, 150) == 150
  expect ground.drain(7, 150) == 50
  expect ground.drain(7, 150) == 0
  expect ground.columns[7].height() == 9_400 and ground.columns[8].height() == 9_600
  expect ground.drained == 200
}

test "a frozen lid keeps meltwater in" {
  var ground = icy_ground()
  thaw(edit ground, 7, [1, 2])
  expect ground.columns[7].thawed_layers() == 0 and ground.drain(7, 150) == 0

  thaw(edit ground, 7, [0])
  expect ground.columns[7].thawed_layers() == 3 and ground.drain(7, 150) == 150
}

test "soil that slumps off one column lands on the other" {
  var ground = icy_ground()
  thaw(edit ground, 7, [0])
  thaw(edit ground, 8, [0])
  ground.slump(7, 0, :right, 50)
  ground.slump(7, 0, :left, 10)
  expect ground.columns[7].height() == 9_560 and ground.columns[8].height() == 9_640
}
