const hollow: [F32; 7] = [0.0, -0.3, -0.6, -1.0, -0.6, -0.3, 0.0]

fn depths_after_flowing(take covers: List<Cover>) -> List<F32> {
  for _ in 0..50 { flow(edit covers, hollow) }
  covers.map(cover => cover.pond.round_to(2))
}

test "water runs to the bottom of a hollow, and lies level" {
  var covers = List.filled(7, Cover { gravel_mm: 0 })
  covers[1].pond = 0.1
  covers[2].pond = 0.3
  covers[4].pond = 0.3
  expect depths_after_flowing(covers) == [0.0, 0.0, 0.1, 0.5, 0.1, 0.0, 0.0]
}

test "a full hollow spills, and the level road stays dry" {
  covers = List.filled(7, Cover { gravel_mm: 0, pond: 2.0 })
  expect depths_after_flowing(covers) == [0.0, 0.14, 0.44, 0.84, 0.44, 0.14, 0.0]
}

test "ice doesn't flow" {
  var covers = List.filled(7, Cover { gravel_mm: 0 })
  covers[2] = Cover { gravel_mm: 0, pond: 0.3, pond_ice: 0.3 }
  expect depths_after_flowing(covers) == [0.0, 0.0, 0.3, 0.0, 0.0, 0.0, 0.0]
}
