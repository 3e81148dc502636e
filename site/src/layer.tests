test "heat thaws the soil, then melts the ice, and only then warms the layer" {
  var layer = Layer.frozen(100, -2_000)
  expect layer.temperature() == -2_000 and not layer.is_thawed()

  layer.warm(2_000 + 12_000)
  expect layer.temperature() == 0 and layer.thawed_share() == 0.5 and layer.meltwater() == 0

  layer.warm(12_000 + 4_000)
  expect layer.temperature() == 0 and layer.is_thawed() and layer.meltwater() == 40

  layer.warm(6_000 + 3_000)
  expect layer.temperature() == 3_000 and layer.meltwater() == 100
}

test "meltwater that hasn't drained freezes again" {
  var layer = Layer.frozen(100, 0)
  layer.warm(34_000)
  expect layer.drain(30) == 30
  layer.warm(-32_000)
  expect layer.temperature() == -1_000 and layer.drain(30) == 0 and layer.thickness() == 270
}

test "soil slides between thawed layers, and leaves a little behind" {
  var upper = Layer.frozen(0, 0), lower = Layer.frozen(0, 0)
  upper.warm(39_000)
  expect upper.slide_onto(edit lower, 50) == 0

  lower.warm(37_000)
  expect upper.slide_onto(edit lower, 1_000) == 270
  expect (upper.soil, lower.soil) == (30, 570)
  expect (upper.temperature(), lower.temperature()) == (3_000, 1_000)
}
