import shading { vec2 }
import ./climate { Date }
import ./pipe { Pipe }
import ./road { middle_of }
import ./world_helpers { road_with_a_hollow }

// Drags a tool from one x to another in a single frame, and then holds it there for a second.
fn drag(tool: Tool, from: F32, to: F32, edit road: Road, edit funds: Size) {
  var stroke = Stroke(tool, vec2(from, 3.0), road)
  _ = stroke.extend(vec2(from, 3.0), 0.0, edit road, edit funds)
  for _ in 0..10 { _ = stroke.extend(vec2(to, 3.0), 0.1, edit road, edit funds) }
}

test "a click of gravel fills the bottom of a hollow first" {
  var road = road_with_a_hollow(), funds: Size = 30_000
  (deepest, at) = (road.sag_mm(81), vec2(middle_of(81), 0.0))
  var stroke = Stroke(:gravel, at, road)
  _ = stroke.extend(at, 0.0, edit road, edit funds)
  expect road.sag_mm(80) == road.sag_mm(81) == road.sag_mm(82) == deepest - 120
  expect road.covers[77].gravel_mm == 500
}

test "leveling a hollow takes as much gravel as there was ice that drained" {
  var road = road_with_a_hollow(), funds: Size = 30_000
  drag(:gravel, 23.3, 23.3, edit road, edit funds)
  drag(:gravel, 25.5, 25.5, edit road, edit funds)
  expect road.profile().all(height => height == 0.0)
  expect road.ground.drained > 2_000 and funds == 30_000 - road.ground.drained * 6
}

test "wherever Gravel is held, it comes to the price that its marker showed" {
  var sunken = Road(1, Date.first_of(0, :may))
  for place, edit cover in sunken.covers { cover.gravel_mm -= place * 37 % 400 }
  for place in 0..column_count {
    var road = copy sunken, funds: Size = 100_000
    drag(:gravel, middle_of(place), middle_of(place), edit road, edit funds)
    expect 100_000 - funds == price_to_level(sunken.sags_mm(), place)
  }
}

test "a quick drag insulates every column on the way, one board deep" {
  var road = road_with_a_hollow(), funds: Size = 30_000
  drag(:insulation, middle_of(20), middle_of(10), edit road, edit funds)
  for place, cover in road.covers {
    expect cover.boards == (if 9 <= place <= 21 { 1 } else { 0 })
  }

  drag(:insulation, middle_of(15), middle_of(15), edit road, edit funds)
  expect road.covers[15].boards == 2 and funds == 30_000 - 16 * 450
}

test "a stroke sinks one pipe, down to the pointer" {
  var road = road_with_a_hollow(), funds: Size = 30_000
  drag(:pipe, middle_of(20), middle_of(40), edit road, edit funds)
  expect road.pipes == [Pipe { place: 20, depth: 8 }]
}

test "no stroke moves the earth, makes a hump or makes money" (
  tool: Tool,
  from: i8,
  to: i8,
  money: u16,
) {
  var road = road_with_a_hollow(), funds: Size = money
  drag(tool, F32(from), F32(to), edit road, edit funds)
  expect road.ground == road_with_a_hollow().ground and funds <= money
  expect road.profile().all(height => height <= 0.0)
}

test "a pipe goes no shallower and no deeper than the drill allows" {
  road = road_with_a_hollow()
  depths = [F32(-8.0), 2.1, 2.4, 5.2, 5.4, 30.0].map(y => pipe_depth_at(road, vec2(3.0, y)))
  expect depths == [5, 5, 6, 15, 16, 16]
}

test "the plow clears the snow within its reach for nothing, and leaves the ice under it" {
  var road = road_with_a_hollow(), funds: Size = 0
  snowy = Cover { gravel_mm: 400, boards: 1, pond: 0.2, pond_ice: 0.1, snow: 0.5 }
  road.covers.fill(snowy)
  drag(:plow, middle_of(20), middle_of(30), edit road, edit funds)
  for place, cover in road.covers {
    expect cover == (if 16 <= place <= 34 { Cover { ..snowy, snow: 0.0 } } else { snowy })
  }
}

test "a click of gravel reports work only at the bottom of the hollow, where the gravel went" {
  var road = road_with_a_hollow(), funds: Size = 30_000
  at = vec2(middle_of(81), 0.0)
  var stroke = Stroke(:gravel, at, road)
  progress = stroke.extend(at, 0.0, edit road, edit funds)
  expect road.sag_mm(77) > 0 and road.covers[77].gravel_mm == 500
  expect progress.changed == [78, 79, 80, 81, 82, 83]
}

test "the last of the money goes to the bottom of the hollow" {
  var road = road_with_a_hollow(), funds: Size = 600
  expect [79, 80, 81, 82, 83].map(place => road.sag_mm(place)) == [394, 423, 429, 412, 371]

  drag(:gravel, middle_of(81), middle_of(81), edit road, edit funds)
  expect [79, 80, 81, 82, 83].map(place => road.sag_mm(place)) == [389, 389, 390, 390, 371]
  expect funds == 0
}

test "whatever the hollow and the money, gravel rises level from the bottom until either is used up" (
  hollow: [u8; 13],
  money: u16,
) {
  var road = Road(1, Date.first_of(0, :may)), funds: Size = money % 10_000
  for k, sag_mm in hollow { road.covers[44 + k].gravel_mm -= sag_mm }
  drag(:gravel, middle_of(50), middle_of(50), edit road, edit funds)

  sags = List.filled_by(13, k => road.sag_mm(44 + k))
  deepest = sags.max() else 0
  for k, sag_mm in sags { expect sag_mm == hollow[k] or sag_mm >= deepest - 1 }
  expect deepest == 0 or funds < 6
}

fn boards_along(road: Road, first: Place, last: Place) -> List<Int> {
  road.covers[first..=last].map(cover => Int(cover.boards))
}

test "a second pass adds a layer of insulation, even if it starts on bare road" {
  var road = road_with_a_hollow(), funds: Size = 30_000
  drag(:insulation, middle_of(13), middle_of(14), edit road, edit funds)
  drag(:insulation, middle_of(10), middle_of(17), edit road, edit funds)
  expect boards_along(road, 8, 19) == [0, 1, 1, 1, 2, 2, 2, 2, 1, 1, 1, 0]
}

test "a first pass lays one layer of insulation, even if it starts on a board" {
  var road = road_with_a_hollow(), funds: Size = 30_000
  drag(:insulation, middle_of(10), middle_of(10), edit road, edit funds)
  drag(:insulation, middle_of(11), middle_of(17), edit road, edit funds)
  expect boards_along(road, 8, 19) == [0, 1, 2, 2, 1, 1, 1, 1, 1, 1, 1, 0]
}

type Stop = Int where 1 <= it <= 14

test "whatever lay there and however the pointer wanders, a stroke adds one board to each column in reach" (
  boards: [cover.Boards; 16],
  start: Stop,
  stops: List<Stop>,
) {
  var road = Road(1, Date.first_of(0, :may)), funds: Size = 30_000
  for place, count in boards { road.covers[place].boards = count }
  var stroke = Stroke(:insulation, vec2(middle_of(start), 0.0), road)
  path = [start] + stops
  for stop in path {
    _ = stroke.extend(vec2(middle_of(stop), 0.0), 0.1, edit road, edit funds)
  }

  for place, count in boards {
    is_reached = path.any(stop => stop <= place + 1) and path.any(stop => stop >= place - 1)
    expect road.covers[place].boards == (if is_reached { min(count + 1, 2) } else { count })
  }
}
