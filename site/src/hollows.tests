fn places(sags_mm: [Int]) -> List<Int> { find(sags_mm).map(hollow => hollow.place) }

test "a run ends at a column of 20 cm, or at the end of the road" {
  expect places([]).is_empty() and places([0, 200, 200]).is_empty()
  expect places([201, 200, 300, 700, 250, 0, 210, 220]) == [0, 3, 7]
}

test "a run has one hollow, at the leftmost of its deepest columns" {
  expect find([250, 430, 201, 430, 430]) == [Hollow { place: 1, sag_mm: 430 }]
}

test "depths round up, and only one beyond 60 cm stops the bus" {
  hollows = find([201, 0, 430, 0, 600, 0, 601])
  expect hollows.map(hollow => hollow.centimeters()) == [21, 43, 60, 61]
  expect hollows.map(hollow => hollow.stops_the_bus()) == [false, false, false, true]
}

// With so few depths, ties and short runs are common.
type Step = Int where 0 <= it <= 4

test "a column is a hollow just if it beats each other column of its run" (steps: List<Step>) {
  sags = steps.map(step => 199 + step)
  for place, sag in sags {
    var is_best = sag > 200
    for other, rival in sags {
      is_same_run = sags[min(place, other)..max(place, other) + 1].all(between => between > 200)
      if is_same_run and (rival > sag or (rival == sag and other < place)) { is_best = false }
    }

    expect find(sags).count(hollow => hollow == Hollow { place, sag_mm: sag }) == Int(is_best)
  }
}
