test "new ground is level, and its wedges are hidden under soil" (seed: u32) {
  columns = frozen_ground(seed, -3_000).columns
  expect columns.all(column => column.height() == 9_600)
  expect columns.all(column => column.layers[..3].all(layer => layer.ice == 0))
  for wedge in wedges(seed) {
    middle = columns[wedge.middle.round().to_int_clamped()]
    expect middle.layers[4].ice == 270 and middle.layers[31].ice < 60
  }
}
