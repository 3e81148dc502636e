import shading { vec2 }
import ./books { Year }
import ./road { Road, middle_of, place_at }
import ./tools { Tool }
import ./work_orders { DepthCm }
import ./world { World }
import ./world_helpers { click, press, run_until }

fn refund(edit world: World) -> Int {
  funds = world.funds
  world.undo()
  world.funds - funds
}

test "the ten seconds start when the stroke is let go, and no later press restarts them" {
  var world = World(1)
  press(edit world, :pipe, 5.5)
  world.advance(12)
  expect not world.can_undo() and refund(edit world) == 0

  world.stop_work()
  world.advance(9.9)
  click(edit world, :plow, 5.5)
  click(edit world, :pipe, 5.5)
  click(edit world, :gravel, 35.5)
  expect world.can_undo() and world.funds == 74_000

  world.advance(0.2)
  expect not world.can_undo() and refund(edit world) == 0
}

test "a Fill now that lays nothing isn't work" {
  var world = World(1)
  click(edit world, :pipe, 5.5)
  world.fill_now(43)
  expect refund(edit world) == 9_000
}

test "gravel under a wheel can be undone until the world runs, and a board or a pipe even then" {
  var world = World(1)
  while (world.bus?.x else 0) < 24.5 - 1.6 { world.advance(0.1) }
  for tool in [Tool.gravel, :insulation, :pipe] {
    click(edit world, tool, 24.5)
    world.advance(0)
    expect world.can_undo()

    world.advance(0.01)
    expect world.can_undo() == (tool != :gravel)
  }
}

// The front wheels are past the hollow. At 27.3 m the rear ones are well inside it, and at 27.98 m
// the very next step takes them off its last column.
test "gravel under the rear wheels alone can't be undone once the world has run, even as they leave it" {
  for (x, is_leaving) in [(F32(27.3), false), (27.98, true)] {
    var world = World(1)
    while (world.bus?.x else 0) < x { world.advance(0.002) }
    press(edit world, :gravel, 24.5)
    for _ in 0..20 { world.work(0.1) }
    world.stop_work()
    expect world.road.sag_mm(place_at(24.5)) == 0 and world.can_undo()

    world.advance(1.0 / 60.0)
    rear_place = place_at((world.bus?.x else 0) - 1.6)
    expect (world.road.covers[rear_place].gravel_mm == 500) == is_leaving
    expect not world.can_undo()
  }
}

test "the chance ends just as a wheel first reaches the gravel, by hand or by Fill now" {
  for is_by_hand in [true, false] {
    var world = World(1)
    if is_by_hand { click(edit world, :gravel, 24.5) } else { world.fill_now(30) }
    first = world.road.covers.find_where(cover => cover.gravel_mm > 500) else panic("none was laid")
    while (world.bus?.x else 0) + 1.6 < middle_of(first) - 0.15 {
      expect world.can_undo()
      world.advance(1.0 / 60.0)
    }

    expect not world.can_undo()
  }
}

test "holding Gravel down while the bus crosses it doesn't buy a free ride" {
  var world = World(1)
  click(edit world, :pipe, 5.5)
  press(edit world, :gravel, 24.5)
  for _ in 0..90 {
    world.work(0.1)
    world.advance(0.1)
  }

  world.stop_work()
  expect world.rides == [:smooth] and not world.can_undo() and refund(edit world) == 0
}

// Nine of each use up the money.
test "June's order ends the chance only if it lays gravel" {
  for (builds, depth_cm, is_laid) in [(1, 10, true), (1, 60, false), (9, 10, false)] {
    var world = World(1)
    run_until(edit world, 1, :june)
    world.fill_now(50)
    for tool in [Tool.pipe, :insulation] {
      for k in 1..=builds { click(edit world, tool, F32(k) * 2) }
    }

    world.set_june_order(depth_cm)
    run_until(edit world, 1, :july)
    expect world.books.present.call_outs == (if is_laid { 4_000 } else { 2_000 })
    expect world.can_undo() == not is_laid
  }
}

test "a stroke that's held through June's order is final, unless it had built nothing yet" {
  for (tool, is_undone) in [(Tool.insulation, false), (Tool.gravel, true)] {
    var world = World(1)
    world.set_june_order(10)
    run_until(edit world, 1, :june)
    press(edit world, tool, 35.5)
    while world.bus is none { world.advance(0.1) }

    (funds, road) = (world.funds, copy world.road)
    world.point(vec2(24.5, 0))
    world.stop_work()
    expect world.funds < funds

    world.undo()
    expect (world.funds == funds and world.road == road) == is_undone
  }
}

test "of a held stroke and a Fill now, the one that built last is undone, and the other stays" {
  for (last_x, back, boards, sag_mm) in [(F32(3.15), 22_808, 3, 429), (4.05, 2_700, 0, 0)] {
    var world = World(1)
    press(edit world, :insulation, 3.15)
    world.fill_now(0)
    world.point(vec2(last_x, 0))
    world.stop_work()
    expect refund(edit world) == back and refund(edit world) == 0
    expect world.road.covers.sum(cover => cover.boards) == boards
    expect world.road.sags_mm().max() == sag_mm
  }
}

test "work that's undone in the new year is refunded there, and the finished year stands" {
  var world = World(1)
  run_until(edit world, 0, :december)
  world.fill_now(40)
  (paid, laid) = (79_000 - world.funds, world.books.present.gravel)
  run_until(edit world, 1, :january)
  finished = copy world.books.finished

  expect refund(edit world) == paid and world.take_news().last() == :undone(paid)
  expect world.books.finished == finished and world.funds == 83_000
  expect world.books.present
    == Year { opening: 79_000 - paid, grant: 4_000, gravel: -laid, call_outs: -2_000 }
  expect (world.books.totals().gravel, world.books.totals().call_outs) == (0, 0)
}

// A place is in sevenths of a meter, and time is in frames or tenths of a second.
type Move =
  | stroke(Tool, from: u8, to: u8, frames: u8, is_paused: Bool)
  | fill(DepthCm)
  | every_june(DepthCm?)
  | wait(tenths: u8)
  | undo

// A slow model of the README's rules for Undo, which keeps whole copies of the road. It shares no
// code with Chances or Job, so that one slip can't change both. `frames` have run since the work
// ended.
data Work {
  before: Road,
  paid: Int,
  frames: Int = 0,
  is_final: Bool = false,
  has_aged: Bool = false,
}

fn has_wheel_on_new_gravel(world: World, before: Road) -> Bool {
  bus = world.bus else return false
  [bus.x - 1.6, bus.x + 1.6].any(x => {
    0 <= x < 36
      and world.road.covers[place_at(x)].built_mm() > before.covers[place_at(x)].built_mm()
  })
}

fn run_frame(edit world: World, edit latest: Work?) {
  was_on_gravel = latest is some(work) and has_wheel_on_new_gravel(world, work.before)
  world.advance(1.0 / 60.0)
  has_june_filled = world.take_news().any(news => news is :june_filled(_))
  if edit latest is some(work) {
    (work.frames, work.has_aged) = (work.frames + 1, true)
    if was_on_gravel or has_june_filled or has_wheel_on_new_gravel(world, work.before) {
      work.is_final = true
    }
  }
}

fn run_stroke(edit world: World, edit latest: Work?, move: Move) {
  :stroke(tool, from, to, frames, is_paused) = move else return
  var has_built = false
  for frame in 0..=frames % 64 {
    (before, funds) = (copy world.road, world.funds)
    if frame == 0 {
      press(edit world, tool, F32(from) / 7)
    } else {
      world.point(vec2(F32(to) / 7, 3))
    }

    world.work(1.0 / 60.0)
    if world.road.covers.map(cover => (cover.gravel_mm, cover.boards))
          != before.covers.map(cover => (cover.gravel_mm, cover.boards))
        or world.road.pipes != before.pipes {
      if not has_built { (latest, has_built) = (Work { before, paid: 0 }, true) }
      if edit latest is some(work) { work.paid += funds - world.funds }
    }

    expect not world.can_undo()
    if not is_paused { run_frame(edit world, edit latest) }
  }

  // Letting go works the tool once more, unless the pointer has left.
  world.point(none)
  world.stop_work()
  if edit latest is some(work) {
    if has_built { work.frames = 0 }
    if tool == :plow { work.has_aged = true }
  }
}

test "whatever the player does, Undo agrees with a model that copies the road" (
  seed: u32,
  first_tenths: u8,
  moves: [Move; 12],
) {
  set_time_limit(4m)
  var world = World(seed), latest: Work? = none
  world.advance(F32(first_tenths) / 7)
  for move in moves[..] + [Move.undo] {
    (road, funds) = (copy world.road, world.funds)
    match move {
      :stroke(_, _, _, _, _) => run_stroke(edit world, edit latest, move)
      :fill(depth_cm) => {
        world.fill_now(depth_cm)
        if world.road != road { latest = Work { before: road, paid: funds - world.funds } }
      }
      :every_june(depth_cm) => world.set_june_order(depth_cm)
      :wait(tenths) => for _ in 0..Int(tenths) % 128 * 6 { run_frame(edit world, edit latest) }
      :undo => {
        world.undo()
        if latest.take() is some(work) and not work.is_final and work.frames < 600 {
          expect world.funds == funds + work.paid and world.road.pipes == work.before.pipes
          expect world.road.covers.map(cover => (cover.gravel_mm, cover.boards))
            == work.before.covers.map(cover => (cover.gravel_mm, cover.boards))
          expect work.has_aged or world.road == work.before
        } else {
          expect world.funds == funds and world.road == road
        }
      }
    }

    expect world.can_undo() == (latest is some(work) and not work.is_final and work.frames < 600)
  }
}
