test "a splash rises, falls and is gone, while dust hangs in the air" {
  var spray = Spray()
  spray.throw(:water, vec2(0, 0), vec2(0, -4), 1.0)
  spray.throw(:dust, vec2(0, 0), vec2(0, -1), 2.0)
  for _ in 0..4 { spray.step(0.05) }
  expect spray.bits[0].at.y < 0.0

  for _ in 0..15 { spray.step(0.05) }
  expect spray.bits[0].at.y > 0.0 and spray.bits[1].at.y < 0.0

  spray.step(0.1)
  expect spray.bits.map(bit => bit.stuff) == [:dust]
}
