pub fn run_months(edit road: Road, months: Size) {
  for _ in 0..months * climate.ticks_per_month { road.tick() }
}

// A road in the May of year 0, and the column over the middle of its shallowest wedge.
pub fn new_road() -> (Road, Place) {
  (Road(1, Date.first_of(0, :may)), geology.wedges(1)[2].middle.round().to_int_clamped())
}

test "left alone, the road sinks over a wedge, and the hollow holds a pond" {
  var (road, wedge) = new_road()
  expect road.profile().all(height => height == 0.0)

  run_months(edit road, 4 * 12 + 3)
  expect road.sag_mm(wedge) > 600 and road.covers[wedge].pond > 0.3
  expect road.sag_mm(2) < 50 and road.covers[2].pond == 0.0

  // The hollows, measured along the road, come to just what has drained.
  expect List.filled_by(column_count, place => road.sag_mm(place)).sum() == road.ground.drained
}

test "the soil under a snowbank ends the winter warmer than the soil in the open" {
  var (road, _) = new_road()
  run_months(edit road, 10)
  bank = snowbanks.thickets(1)[0].round().to_int_clamped()
  expect road.covers[bank].snow > 0.6 and road.covers[2].snow < 0.3

  columns = road.ground.columns
  expect columns[bank].layers[1].temperature() > columns[2].layers[1].temperature() + 5_000
}

test "a pond thaws the ground further than a hollow that's kept dry" {
  var (wet, wedge) = new_road()
  run_months(edit wet, 2 * 12)
  var dry = copy wet
  for _ in 0..climate.ticks_per_year + 4 * climate.ticks_per_month {
    for edit cover in dry.covers { (cover.pond, cover.pond_ice) = (0.0, 0.0) }
    dry.tick()
    wet.tick()
  }

  expect wet.sag_mm(wedge) > dry.sag_mm(wedge) + 100
}

test "a pipe over a wedge slows the sinking, and with insulation stops it" {
  var (bare, wedge) = new_road()
  var cooled = copy bare
  cooled.pipes.push(Pipe { place: wedge, depth: 6 })
  var insulated = copy cooled
  for edit cover in insulated.covers { (cover.gravel_mm, cover.boards) = (300, 2) }

  run_months(edit bare, 4 * 12)
  run_months(edit cooled, 4 * 12)
  run_months(edit insulated, 4 * 12)
  expect cooled.sag_mm(wedge) < bare.sag_mm(wedge) - 150 and insulated.sag_mm(wedge) == 0
}

test "a pipe makes no difference in summer" {
  var (bare, wedge) = new_road()
  run_months(edit bare, 1)
  var cooled = copy bare
  cooled.pipes.push(Pipe { place: wedge, depth: 2 })

  run_months(edit bare, 3)
  run_months(edit cooled, 3)
  expect cooled.ground == bare.ground
}

test "soil slumps from the sides of a hollow into its middle" {
  var (road, wedge) = new_road()
  soil_at_first = road.ground.columns.map(column => column.soil())
  run_months(edit road, 4 * 12)
  expect road.ground.columns[wedge].soil() > soil_at_first[wedge] + 100
  expect road.ground.columns[wedge + 6].soil() < soil_at_first[wedge + 6]
}

// Each tick is run twice from the same road, with the pipe and without it.
test "through a year, a pipe makes a difference just when the air is freezing and colder than its end" {
  set_time_limit(2m)
  var (road, wedge) = new_road()
  pipe = Pipe { place: wedge, depth: each(5, 16) }
  road.pipes.push(pipe)
  var ticks_at_work = 0, idle_ticks_in_a_frost = 0
  for _ in 0..climate.ticks_per_year + climate.ticks_per_month {
    var without = Road { ..road, pipes: [] }
    end = pipe.end(road.ground).temperature()
    road.tick()
    without.tick()

    air = (road.date.weather().celsius * 1000).to_int_clamped()
    if air < 0 and air < end {
      expect total_heat(road) < total_heat(without)
      ticks_at_work += 1
    } else {
      expect road.ground == without.ground
      if air < 0 { idle_ticks_in_a_frost += 1 }
    }
  }

  expect ticks_at_work > 500 and idle_ticks_in_a_frost > 50
}

fn total_heat(road: Road) -> Int {
  road.ground.columns.sum(column => column.layers.sum(layer => layer.heat))
}

test "each column is 30 cm of the road, and beyond an end the nearest one counts" {
  for place in 0..120 {
    expect place_at(F32(place) * 0.3 + 0.01) == place == place_at(F32(place) * 0.3 + 0.29)
  }

  expect place_at(-5.1) == 0 and place_at(41.1) == 119
}
