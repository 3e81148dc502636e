import ./climate { Date }

test "frozen ground holds a tusk fast" {
  road = Road(1, Date.first_of(0, :may))
  var tusk = Tusk(30, 2.0, true)
  root_y = tusk.root_y(road)
  for _ in 0..1_000 { expect not tusk.heave(road) }
  expect tusk.root_y(road) == root_y and root_y.is_near(2.5, 0.001)
}

test "thawed ground lifts a tusk until it stands out of the road, and it's found once" {
  var road = Road(1, Date.first_of(0, :may))
  for depth in 0..8 { road.ground.warm(30, depth, 45_000) }
  var tusk = Tusk(30, 2.0, true), finds = 0
  for _ in 0..2_000 {
    if tusk.heave(road) {
      finds += 1

      // Its tip is then 40 cm above the gravel.
      expect (tusk.root_y(road) - 1.5).is_near(-0.4, 0.01)
    }
  }

  expect finds == 1 and tusk.root_y(road).is_near(0.25, 0.01)
}

test "every tusk starts out under the soil" (seed: u32) {
  road = Road(seed, Date.first_of(0, :may))
  expect buried(seed).all(tusk => tusk.root_y(road) - height > 0.5 and not tusk.is_found)
}

// The deepest tusk's tip is 2.2 m below level, in the layers from the fifth down.
test "a tusk stays where it's frozen in, while the soil above it slumps away" {
  var road = Road(1, Date.first_of(0, :may)), tusk = buried(1)[3]
  for depth in 0..3 {
    for place in [tusk.place, tusk.place + 1] { road.ground.warm(place, depth, 45_000) }
    road.ground.slump(tusk.place, depth, :right, 200)
  }

  _ = tusk.heave(road)
  expect road.sag_mm(tusk.place) == 600 and tusk.root_y(road).is_near(3.7, 0.001)
}

// Some ice drains from a layer, and then some of its soil slides off, or a neighbor's slides on.
data Upset { depth: Depth, drained: u8, slid: i8 }

fn upset(edit road: Road, place: Place, change: Upset) {
  for depth in 0..=change.depth {
    for near in [place, place + 1] { road.ground.warm(near, depth, 100_000) }
  }

  road.drain(place, change.drained)
  road.ground.slump(
    place,
    change.depth,
    if change.slid > 0 { :right } else { :left },
    Int(change.slid).abs(),
  )
}

test "whatever happens to the thawed ground above a tusk, the frozen ground holds it where it was" (
  seed: u32,
  changes: [Upset; 4],
) {
  for k in 0..4 {
    var road = Road(seed, Date.first_of(0, :may)), tusk = buried(seed)[k]
    root_y = tusk.root_y(road)
    frozen_from = road.depth_at(tusk.place, root_y - height * 0.65)
    for change in changes {
      upset(edit road, tusk.place, Upset { ..change, depth: change.depth % frozen_from })
      _ = tusk.heave(road)
      expect tusk.root_y(road).is_near(root_y, 0.001)
    }
  }
}

test "whatever happens to the ground under a tusk that has come up, it keeps its footing" (
  changes: [Upset; 4],
) {
  var road = Road(1, Date.first_of(0, :may)), tusk = buried(1)[3]
  upset(edit road, tusk.place, Upset { depth: 31, drained: 0, slid: 0 })
  for _ in 0..2_000 { _ = tusk.heave(road) }
  for change in changes {
    upset(edit road, tusk.place, change)
    expect (tusk.root_y(road) - meters(road.sag_mm(tusk.place))).is_near(0.25, 0.01)
  }
}
