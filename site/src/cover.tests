const july = Weather { celsius: 12.0, sun: 1.0, storm: 0.0 }
const january = Weather { celsius: -25.0, sun: 0.0, storm: 0.0 }
const bare = Cover { gravel_mm: 500 }

test "a snowbank keeps the winter's cold out of the soil" {
  (loss, loss_under_snow) =
    (-bare.heat_into(0, january), -Cover { ..bare, snow: 1.0 }.heat_into(0, january))
  expect 0 < loss_under_snow < loss / 8
}

test "gravel slows the summer's heat up to a point, and insulation slows it far more" {
  thicker = Cover { gravel_mm: 550 }.heat_into(0, july)
  insulated = Cover { ..bare, boards: 1 }.heat_into(0, july)
  expect (bare.heat_into(0, july), thicker, insulated) == (821, 757, 472)
  expect Cover { gravel_mm: 2_000 }.heat_into(0, july) == thicker
}

test "a pond warms the soil in summer, and in winter too until it freezes to its bed" {
  pond = Cover { ..bare, pond: 0.6 }
  expect pond.heat_into(0, july) > bare.heat_into(0, july)
  expect Cover { ..pond, pond_ice: 0.3 }.heat_into(0, january) > 0
  expect Cover { ..pond, pond_ice: 0.6 }.heat_into(0, january) < 0
}

test "snow piles up in a frost, and melts into water" {
  var cover = bare
  for _ in 0..200 { cover.endure(Weather { ..january, storm: 1.0 }, 3.0) }
  expect cover.snow.is_near(0.3, 0.001) and cover.pond == 0.0

  for _ in 0..20 { cover.endure(july, 3.0) }
  expect cover.snow == 0.0 and cover.pond > 0.1
}

test "a pond freezes more slowly under snow" {
  var swept = Cover { ..bare, pond: 2.0 }, snowy = Cover { ..bare, pond: 2.0, snow: 0.5 }
  for _ in 0..400 {
    swept.endure(january, 1.0)
    snowy.endure(january, 1.0)
  }

  expect 0.0 < snowy.pond_ice < swept.pond_ice / 2.0
}
