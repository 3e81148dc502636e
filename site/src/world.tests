import shading { vec2 }
import ./books { Year }
import ./ground { column_count }
import ./road { middle_of, place_at }
import ./works
import ./world_helpers { click, run_until }

// Drags gravel along the whole road.
fn level_road(edit world: World) {
  world.point(vec2(0, 0))
  world.start_work(:gravel)
  for x in 0..=36 {
    world.point(vec2(F32(x), 0))
    world.work(1.0)
  }

  world.stop_work()
}

test "on a road that's left alone, the bus has one bumpy summer and then turns back" {
  var world = World(1)
  run_until(edit world, 3, :january)
  expect world.rides == [:bumpy, :turned_back, :turned_back] and world.bus is none
  expect world.funds == 75_000 + 4_000 + 3 * 4_000
}

test "gravel alone keeps the road open for some years, until the money runs out" {
  set_time_limit(4m)
  var world = World(1)
  for year in 1..=26 {
    level_road(edit world)
    run_until(edit world, year, :june)
  }

  expect world.rides[..6].all(ride => ride == :smooth) and world.rides.last() == :turned_back
}

test "with a pipe in each wedge as well, the road stays open for thirty summers" {
  set_time_limit(4m)
  var world = World(1)
  for year in 1..=30 {
    level_road(edit world)
    for wedge in geology.wedges(1) { click(edit world, :pipe, wedge.middle * 0.3, depth: 2.5) }
    run_until(edit world, year, :june)
  }

  expect world.road.pipes.size == 5 and not world.rides.has(:turned_back)
  expect world.take_news().last() == :anniversary(30)

  run_until(edit world, 31, :june)
  expect world.rides.size == 31 and not world.take_news().any(news => news is :anniversary(_))
}

test "any road opens with a pond, and with the bus on its way" {
  for seed in 0..8 {
    world = World(u32(seed))
    expect world.road.covers.any(cover => cover.pond > 0.1)
    expect world.bus?.gear == :driving
  }
}

test "a tusk comes up in the second summer, and raises the fares only if the bus gets through" {
  var open = World(1), closed = World(1)
  run_until(edit open, 1, :june)
  level_road(edit open)
  run_until(edit open, 2, :january)
  run_until(edit closed, 2, :january)
  expect open.take_news().last() == :trip(:smooth, 8_500)
  expect closed.take_news() == [:trip(:bumpy, 4_000), :tusk_found, :trip(:turned_back, 0)]
}

test "the bus splashes through a pond, and the crew's gravel falls where it's laid" {
  var world = World(1)
  expect world.spray.bits.all(bit => bit.stuff == :dust) and not world.spray.bits.is_empty()
  world.advance(4.0)
  expect world.spray.bits.any(bit => bit.stuff == :water and 23.0 < bit.at.x < 26.0)

  world.point(vec2(24.4, -3.0))
  world.start_work(:gravel)
  stones = world.spray.bits.filter(bit => bit.stuff == :gravel)
  expect not stones.is_empty() and stones.all(bit => 22.0 < bit.at.x < 27.0)
}

// Clicks gravel into the deepest hollow, until that's only just passable.
fn patch_road(edit world: World) {
  while world.funds >= works.gravel_price {
    deepest = List.filled_by(column_count, place => place).max_by(place => world.road.sag_mm(place))
      else return
    if world.road.sag_mm(deepest) <= 600 { return }

    click(edit world, :gravel, middle_of(deepest))
  }
}

// The rear wheels once went through 667 mm in the sixth summer, and the bus still paid.
test "on a road that's only patched while the bus waits, no wheel rolls on in a hollow over 60 cm" {
  set_time_limit(4m)
  var world = World(4), stops_in_a_hollow = 0
  while world.rides.size < 6 {
    if world.bus?.gear is some(:waiting(_)) { patch_road(edit world) }
    (was, profile) = (copy world.bus, world.road.profile())
    world.advance(1.0 / 60.0)
    (some(from), some(to)) = (was, world.bus) else continue

    wheels = [from.x - 1.6, from.x + 1.6, to.x - 1.6, to.x + 1.6]
    if wheels.any(x => profile[place_at(x)] < -0.6) {
      expect to.x <= from.x
      stops_in_a_hollow += 1
    }
  }

  expect stops_in_a_hollow > 0 and world.rides[..5].all(ride => ride == :bumpy)
}

test "the books open with the first hollow, and enter each tool's work under its own heading" {
  var world = World(1)
  expect world.books.finished.is_empty()
  expect world.books.present == Year { opening: 75_000, settled_mm: 3_468 }

  level_road(edit world)
  for tool in Tool.all { click(edit world, tool, 10.0, depth: 9) }
  expect world.books.present
    == Year { opening: 75_000, gravel: 20_808, insulation: 1_350, pipes: 9_000, settled_mm: 3_468 }
}

test "a stroke that's held over the new year is booked in each year that it spends in" {
  var world = World(1)
  run_until(edit world, 0, :december)
  world.point(vec2(3.15, 0))
  world.start_work(:insulation)
  run_until(edit world, 1, :january)
  world.point(vec2(4.05, 0))
  world.stop_work()

  (first, second) = (world.books.finished[0], world.books.present)
  expect (first.grant, first.fares, first.insulation, first.closing()) == (0, 4_000, 1_350, 77_650)
  expect (second.grant, second.insulation, second.closing()) == (4_000, 1_350, 80_300)
  expect first.ride == :bumpy and second.ride is none and world.funds == 80_300
}

test "an order is booked as gravel and a call-out, and one that lays nothing isn't booked" {
  var world = World(1)
  for depth_cm in [43, 0, 0] { _ = world.fill_road(depth_cm) }
  expect world.funds == 52_192 and world.road.has_works()
  expect world.books.present
    == Year { opening: 75_000, gravel: 20_808, call_outs: 2_000, settled_mm: 3_468 }
}

// The notices of June's orders since the last call.
fn june_news(edit world: World) -> List<News> {
  world.take_news().filter(news => news is :june_filled(_) | :june_unpaid)
}

test "June's order is carried out once, on the 20th, before the bus sets out" {
  var world = World(1)
  world.set_june_order(10)
  run_until(edit world, 1, :june)
  while world.bus is none {
    expect world.funds == 83_000 and not world.road.has_works()
    world.tick()
  }

  expect world.road.date.ticks == 1_440 + 5 * 120 + 19 * 4 and world.road.sags_mm().max() == 100
  expect june_news(edit world) == [:june_filled(Fill { depth_cm: 10, price: 83_000 - world.funds })]

  run_until(edit world, 2, :june)
  expect june_news(edit world).is_empty() and world.books.totals().call_outs == 2_000
}

test "a June that was missed isn't made up, and one with nothing to fill has no notice" {
  var world = World(1)
  run_until(edit world, 1, :july)
  world.set_june_order(10)
  run_until(edit world, 2, :june)
  expect not world.road.has_works()

  _ = world.fill_road(50)
  world.set_june_order(60)
  run_until(edit world, 2, :july)
  expect june_news(edit world).is_empty() and world.books.totals().call_outs == 2_000
}

test "June's notice gives the depth that the money reached" {
  var world = World(1)
  for k in 1..=6 { click(edit world, :pipe, F32(k) * 2, depth: 9) }
  world.set_june_order(0)
  run_until(edit world, 1, :july)
  [:june_filled(fill)] = june_news(edit world) else panic("there was no fill")
  expect fill.depth_cm > 10 and world.funds == 29_000 - fill.price and world.funds < 1_000
}

fn is_balanced(world: World) -> Bool {
  total = world.books.totals()
  spent = total.gravel + total.call_outs + total.insulation + total.pipes
  75_000 + total.grant + total.fares - spent == world.funds
}

test "Every June alone doesn't last thirty summers, but does with a deep pipe in each wedge" {
  set_time_limit(8m)
  var unpiped = World(1), piped = World(1)
  for x in [F32(5.5), 10.7, 17, 24.2, 30.7] { click(edit piped, :pipe, x, depth: 9) }
  unpiped.set_june_order(10)
  piped.set_june_order(10)
  run_until(edit unpiped, 29, :december)
  run_until(edit piped, 29, :december)
  expect unpiped.rides[..29].has(:turned_back) and is_balanced(unpiped)
  expect piped.crossings() == 30 and piped.funds > 190_000 and is_balanced(piped)
}

// The bus waits at a hollow in this world, which is that many days into August of year 4.
fn left_until_august(seed: u32, days: Int) -> World {
  var world = World(seed)
  while world.road.date.ticks < Date.first_of(3, :august).ticks + days * 4 { world.advance(0.02) }
  world
}

// How many steps of 20 ms it takes to get to that month.
fn steps_until(edit world: World, year: Int, month: climate.Month) -> Int {
  var steps = 0
  while world.road.date.ticks < Date.first_of(year, month).ticks {
    world.advance(0.02)
    steps += 1
  }

  steps
}

test "on whichever day the road is mended, the year waits only for a late bus, and no time is made up" {
  set_time_limit(8m)
  var unmended = left_until_august(each(2, 3), 8), late_rides = 0, timely_rides = 0
  while unmended.road.date.month() == :august {
    var world = copy unmended, usual = copy unmended, steps_out = 0
    world.fill_now(10)
    while world.bus is not none {
      world.advance(0.02)
      steps_out += 1
    }

    expect world.road.date.year() == 3 and world.books.present.ride == world.rides[3]

    // A year that has waited ends half a second after the ride.
    usual_steps = steps_until(edit usual, 4, :january)
    steps = steps_out + steps_until(edit world, 4, :january)
    if steps_out < usual_steps { timely_rides += 1 } else { late_rides += 1 }
    expect (steps - (if steps_out < usual_steps { usual_steps } else { steps_out + 25 })).abs() <= 1
    expect (steps_until(edit world, 4, :february) - steps_until(edit usual, 4, :february)).abs()
      <= 1

    unmended.advance(0.5)
  }

  expect late_rides > 0 and timely_rides > 0
}

test "while the calendar waits, the bus and its spray, the tools and Undo's ten seconds go on" {
  set_time_limit(4m)
  var world = left_until_august(3, 29)
  world.fill_now(10)
  while not world.road.date.is_last_of_year() { world.advance(0.02) }

  (date, funds, x) = (world.road.date, world.funds, world.bus?.x else panic("the bus is in"))
  world.work(2.0)
  click(edit world, :insulation, 2.0)
  world.advance(0.5)
  expect world.road.date == date and (world.bus?.x else 0) > x + 1
  expect world.spray.bits.any(bit => bit.stuff is :dust | :water)
  expect world.funds < funds and world.books.present.insulation == funds - world.funds

  world.advance(9.4)
  expect world.can_undo()
  world.advance(0.2)
  expect not world.can_undo()
}

// A place is in fifths of a meter, and may be off the road. Time is in tenths of a second.
type Move =
  | point(x: u8, y: i8)
  | leave
  | press(Tool)
  | lift
  | fill(DepthCm)
  | undo
  | every_june(DepthCm?)
  | wait(tenths: u8)

test "whatever the player does, the water stays sound, a press buys one pipe at most, and each summer has one ride" (
  seed: u32,
  moves: [Move; 16],
) {
  set_time_limit(4m)
  var world = World(seed)
  world.point(vec2(24.0, 2.0))
  for move in moves {
    pipes = world.road.pipes.size
    match move {
      :point(x, y) => world.point(vec2(F32(x) / 5 - 7, F32(y) / 5))
      :leave => world.point(none)
      :press(tool) => world.start_work(tool)
      :lift => world.stop_work()
      :fill(depth_cm) => world.fill_now(depth_cm)
      :undo => world.undo()
      :every_june(depth_cm) => world.set_june_order(depth_cm)
      :wait(tenths) => for _ in 0..tenths {
        world.work(0.1)
        world.advance(0.1)
      }
    }

    expect world.road.pipes.size <= pipes + (if move == :press(:pipe) { 1 } else { 0 })
    expect world.road.covers.all(cover => 0.0 <= cover.pond_ice <= cover.pond < 10.0)
    expect world.road.covers.all(cover => 0.0 <= cover.snow < 10.0)

    // The bus sets out on the 20th of June, which is 191 days before the year ends.
    set_out = (world.road.date.ticks + 191 * 4) / climate.ticks_per_year
    expect world.rides.size + (if world.bus is none { 0 } else { 1 }) == set_out
    expect (world.books.finished + [world.books.present]).map(year => year.ride)
      == List.filled_by(world.road.date.year() + 1, year => world.rides.get(year))
  }
}
