import ./world_helpers { road_with_a_hollow }

// The pond has a skin of ice, where the hollow is deepest.
fn road_with_a_pond() -> Road {
  var road = road_with_a_hollow()
  (road.covers[81].pond, road.covers[81].pond_ice) = (0.27, 0.05)
  road
}

fn pour(edit job: Job, edit road: Road, place: Place, gravel_mm: Size) {
  before = copy road.covers
  works.pour(edit road.covers[place], gravel_mm)
  job.add(before, road.covers, [])
}

test "however much is poured, taking it back at once leaves the pond exactly as it was" (
  amounts_mm: List<u8>,
) {
  was = road_with_a_pond()
  var road = copy was, job = Job(was.covers)
  for gravel_mm in amounts_mm { pour(edit job, edit road, 81, gravel_mm) }
  expect job.cost() == 6 * amounts_mm.sum(gravel_mm => Int(gravel_mm))

  job.take_back(edit road)
  expect road == was
}

test "the displaced water and ice come back on top of the rain, and the snow stays" {
  var road = road_with_a_pond(), job = Job(road.covers)
  pour(edit job, edit road, 81, 100)
  road.covers[81].pond += 0.02
  pour(edit job, edit road, 81, 300)
  (road.covers[81].pond, road.covers[81].snow) = (0.01, 0.4)

  job.take_back(edit road)
  cover = road.covers[81]
  expect (cover.pond - 0.3).abs() < 0.0001 and (cover.pond_ice - 0.05).abs() < 0.0001
  expect cover.snow == 0.4 and cover.gravel_mm == 500
}

test "gravel that something else laid meanwhile isn't the job's, and stays" {
  var road = road_with_a_pond(), job = Job(road.covers)
  pour(edit job, edit road, 81, 100)
  for place in [80, 81] { works.pour(edit road.covers[place], 30) }
  pour(edit job, edit road, 81, 50)
  expect job.cost() == 900 and job.has_laid_gravel_at(81) and not job.has_laid_gravel_at(80)

  job.take_back(edit road)
  expect road.covers[79..=81].map(cover => cover.gravel_mm) == [500, 530, 530]
}

test "a board gives back the gravel that it displaced, and only the job's own pipe goes" {
  var road = road_with_a_pond(), funds: Size = 10_000
  works.lay_board(edit road.covers[10], edit funds)
  road.pipes.push(Pipe { place: 3, depth: 8 })
  was = copy road

  var job = Job(road.covers, call_out: 2_000)
  works.lay_board(edit road.covers[10], edit funds)
  road.pipes.push(Pipe { place: 9, depth: 8 })
  job.add(was.covers, road.covers, road.pipes[1..])
  expect (job.gravel_cost(), job.insulation_cost(), job.pipes_cost()) == (0, 450, 9_000)
  expect job.cost() == 11_450 and not job.has_laid_gravel_at(10)

  job.take_back(edit road)
  expect road == was
}
