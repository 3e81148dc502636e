// Everything that's in the world, and how fast its time goes.
import shading { Vec2, mix, smoothstep }
import ./books { Books, Year, first_funds }
import ./bus { Bus, Ride }
import ./chances { Chance, Chances }
import ./climate { Date }
import ./cover { Cover }
import ./crew { Crew }
import ./geology
import ./pipe { Pipe }
import ./road { Road }
import ./spray { Spray }
import ./tools { Tool }
import ./tusks { Tusk }
import ./work_orders { DepthCm, Fill, Quote, call_out_price }

// Summer has more to watch, so it passes more slowly. A year takes about 40 seconds.
const summer_ticks_per_second: F32 = 22.0
const winter_ticks_per_second: F32 = 56.0

// A year that has waited for the bus ends this long after it's in. That's half a second, which is
// more than any frame, so the page tells of the ride while the year is still its own.
const ticks_after_late_ride = 28

// The bus's springs need steps as short as this.
const longest_step: F32 = 1.0 / 60.0

// The player's goal, after which the world goes on.
pub const summers_to_last = 30

const yearly_grant = 4_000

// Sightseers pay this much more for each tusk that has been found.
pub const tusk_fares = 500

pub type News =
  | trip(ride: Ride, fares: Int)
  | tusk_found
  | anniversary(crossings: Int)
  | june_filled(Fill)
  | june_unpaid
  | undone(refund: Int)

// `rides` has one for each summer so far. `tundra` is the open country beside the road, where
// nobody plows. `time` is in seconds. `june_order` is the depth to fill to, while Every June is on.
pub type World {
  pub readonly seed: u32,
  pub readonly road: Road,
  pub readonly funds: Size = first_funds,
  pub readonly books: Books,
  pub readonly june_order: DepthCm? = none,
  pub readonly crew: Crew = Crew(),
  pub readonly bus: Bus? = none,
  pub readonly rides: List<Ride> = [],
  pub readonly tusks: List<Tusk>,
  pub readonly spray: Spray = Spray(),
  pub readonly tundra: Cover = Cover { gravel_mm: 0 },
  pub readonly time: F64 = 0.0,
  chances: Chances = Chances(),
  news: List<News> = [],
  ticks_due: F32 = 0.0,
  ticks_to_skip: Size = 0,
}
  claim @road.is_down_by_what_drained()
  // The books are open at the calendar's year, which closes at the funds in hand.
  claim @books.finished.size == @road.date.year() and @books.present.closing() == @funds
  claim every method { @books.finished.starts_with(old @books.finished) }
  // Their totals are what has really been built, and how far the ground has really settled.
  claim @books.total(year => year.gravel) == 6 * (@road.total_built_mm() - 120 * 500)
  claim @books.total(year => year.insulation) == 450 * @road.total_boards()
  claim @books.total(year => year.pipes) == 9_000 * @road.pipes.size
  claim @books.total(year => year.settled_mm) == @road.ground.drained
  claim @books.total(year => year.grant) == 4_000 * @road.date.year()
  claim @books.present.grant == if @road.date.year() == 0 { 0 } else { 4_000 }
  // Each summer has one bus. Every finished year's row has its ride, and so has this year's once
  // the bus is in. A row's fares are that ride's.
  claim @rides.size + (if @bus is none { 0 } else { 1 }) == junes(@road.date)
  claim @rides.size >= @books.finished.size
  claim every k, year in @books.finished { year.ride == @rides.get(k) }
  claim @books.present.ride == @rides.get(@books.finished.size)
  claim every year in @books.finished { has_fares_of_its_ride(year, @tusks_found()) }
  claim has_fares_of_its_ride(@books.present, @tusks_found())
  claim if @ticks_to_skip > 0 { @road.date.is_last_of_year() }
  // The pipes that Undo would pull out are the ones that the work sank.
  claim if @chances.held is some(chance) { @road.pipes.ends_with(chance.job.pipes) }
  claim if @chances.latest is some(chance) { @road.pipes.ends_with(chance.job.pipes) }
  claim if @crew.stroke is none { @chances.held is none }
  // Apart from the passing of time, nothing adds, removes or warms any earth, or makes a hump, and
  // the player pays for just what's built. An order claims as much, with its call-out, and Undo
  // claims the reverse.
  claim every method except [advance, step, tick, tick_road, drive_bus, fill_road, fill_now, undo] {
    tools.is_fair_work(old @road, @road)
      and old @funds - @funds == tools.worth(@road) - tools.worth(old @road)
      and @rides == old @rides
      and @call_outs_since(old self) == 0
  }

// The world opens in July, when one wedge has already begun to give way.
pub fn World.new(seed: u32) -> World {
  var road = Road(seed, Date.first_of(0, :may))
  road.start_hollow(geology.wedges(seed)[3])
  var books = Books()
  books.enter_settling(road.ground.drained)
  var world = World { seed, road, books, tusks: tusks.buried(seed) }
  while world.road.date.month() != :july {
    world.work(longest_step)
    world.step(longest_step)
  }

  world
}

spec fn listed_fares(ride: Ride) -> Int {
  match ride {
    :smooth => 8_000
    :bumpy => 4_000
    :turned_back => 0
  }
}

spec fn has_fares_of_its_ride(year: Year, most_tusks: Int) -> Bool {
  match year.ride {
    none | some(:turned_back) => year.fares == 0
    some(ride) => 0 <= year.fares - listed_fares(ride) <= 500 * most_tusks
  }
}

spec fn World.tusks_found(self) -> Int { @tusks.count(tusk => tusk.is_found) }

// The money that has come in since `earlier` is $4,000 for each new year, the fares of each ride,
// and $500 for each tusk that had been found when a bus got through. What has gone out is the price
// of what's been built, and the call-outs.
spec fn World.has_earned_since(self, earlier: World) -> Bool {
  claim if result and @road.has_only_aged(earlier.road) and @call_outs_since(earlier) == 0 {
    @funds >= earlier.funds
  }

  grants = 4_000 * (@road.date.year() - earlier.road.date.year())
  fares = @rides.sum(listed_fares) - earlier.rides.sum(listed_fares)
  crossings = @crossings() - earlier.crossings()
  spent = tools.worth(@road) - tools.worth(earlier.road) + @call_outs_since(earlier)
  from_tusks = @funds - earlier.funds + spent - grants - fares

  @rides.starts_with(earlier.rides)
    and @road.date.ticks >= earlier.road.date.ticks
    and @tusks_found() >= earlier.tusks_found()
    and crossings >= 0
    and 500 * earlier.tusks_found() * crossings <= from_tusks <= 500 * @tusks_found() * crossings
}

proof fn earnings_add_up(first: World, second: World, third: World) {
  require second.has_earned_since(first) and third.has_earned_since(second)

  claim third.has_earned_since(first)
}

spec fn World.call_outs_since(self, earlier: World) -> Int {
  @books.total(year => year.call_outs) - earlier.books.total(year => year.call_outs)
}

// How many times June 20 has come. It's 191 days before the year ends.
spec fn junes(date: Date) -> Int { (date.ticks + 191 * 4) / 1_440 }

spec fn World.orders_due_since(self, earlier: World) -> Int {
  if earlier.june_order is none { 0 } else { junes(@road.date) - junes(earlier.road.date) }
}

// There has been at most one call-out for each order that fell due, and the road has only aged,
// apart from the gravel that those laid.
spec fn World.has_kept_to_orders_since(self, earlier: World) -> Bool {
  @june_order == earlier.june_order
    and 0 <= @call_outs_since(earlier) <= 2_000 * @orders_due_since(earlier)
    and @road.has_only_aged_or_got_gravel(earlier.road)
    and if @call_outs_since(earlier) == 0 { @road.has_only_aged(earlier.road) }
}

// Time doesn't change what Undo would take or pay, and no chance outlasts a June that lays gravel.
spec fn World.has_kept_jobs_since(self, earlier: World) -> Bool {
  @chances.have_only_aged(earlier.chances)
    and if @call_outs_since(earlier) > 0 {
      not chances.is_open(@chances.held) and not chances.is_open(@chances.latest)
    }
}

pub fn World.advance(edit self, seconds: F32) {
  // Apart from Every June's order, time leaves the player's gravel, boards and pipes alone, and
  // takes no money. It never brings ice back.
  claim if @orders_due_since(old self) == 0 { @road.has_only_aged(old @road) }
  claim if @orders_due_since(old self) == 0 { @funds >= old @funds }
  claim @has_kept_to_orders_since(old self)
  claim @has_earned_since(old self)
  claim @has_kept_jobs_since(old self)

  steps = (seconds / longest_step).ceil().to_int_clamped()
  for _ in 0..steps {
    invariant @has_kept_to_orders_since(old self) and @has_earned_since(old self)
    invariant @has_kept_jobs_since(old self)

    spec before = self
    prove seconds > 0
    prove seconds / F32(steps) >= 0
    @step(seconds / F32(steps))
    proof earnings_add_up(old self, before, self)
  }
}

fn World.step(edit self, seconds: F32) {
  claim @has_kept_to_orders_since(old self) and @has_earned_since(old self)
  claim if seconds >= 0 { @has_kept_jobs_since(old self) }

  @time += F64(seconds)
  @chances.pass_time(seconds)
  @note_wheels()
  @drive_bus(seconds)
  @note_wheels()

  months = @road.date.months()
  summer = smoothstep(4.3, 5.3, months) * smoothstep(9.3, 8.3, months)
  @ticks_due += seconds * mix(winter_ticks_per_second, summer_ticks_per_second, summer)
  while @ticks_due >= 1 {
    invariant @has_kept_to_orders_since(old self) and @has_earned_since(old self)
    invariant if seconds >= 0 { @has_kept_jobs_since(old self) }

    @ticks_due -= 1
    spec before = self
    @tick()
    proof earnings_add_up(old self, before, self)
  }
}

fn World.tick(edit self) {
  claim @has_kept_to_orders_since(old self) and @has_earned_since(old self)
  claim @rides == old @rides and @has_kept_jobs_since(old self)

  // While Every June is on, its order is carried out once each June 20, and on no other day.
  claim World.fill_road.calls.size == @orders_due_since(old self)
  claim before World.fill_road(_, depth_cm) { old @june_order == depth_cm }

  // The calendar waits only at the very end of December.
  claim @road.date.ticks == old @road.date.ticks + 1
    or (identical(@road, old @road) and @road.date.ticks % 1_440 == 1_439)

  // A ride ends in the year in which it set out. The ticks that this skips aren't made up.
  if @bus is not none and @road.date.is_last_of_year() { @ticks_to_skip = ticks_after_late_ride }
  if @ticks_to_skip > 0 {
    @ticks_to_skip -= 1
    @kick_up()
    return
  }

  @tick_road()
  @tick_scenery()
  if @road.date.is_day(:june, 20) and @june_order is some(depth_cm) {
    quote = @fill_road(depth_cm)
    match quote.fill {
      some(fill) => {
        @chances.end_all()
        @news.push(:june_filled(fill))
      }
      none => if quote.price > 0 { @news.push(:june_unpaid) }
    }
  }
}

fn World.tick_road(edit self) {
  proved require @ticks_to_skip == 0 and (@bus is none or not @road.date.is_last_of_year())

  claim @road.has_only_aged(old @road) and @has_earned_since(old self)
  claim @road.date.ticks == old @road.date.ticks + 1
  claim @rides == old @rides and @june_order == old @june_order and @call_outs_since(old self) == 0

  drained = @road.ground.drained
  @road.tick()
  if @road.date.is_day(:january, 1) {
    @funds += yearly_grant
    @books.open_next_year(yearly_grant)
  }

  // It doesn't move until the next step, which is after June's order.
  if @road.date.is_day(:june, 20) { @bus = Bus() }

  @books.enter_settling(@road.ground.drained - drained)
}

// The tundra, the tusks and the bus's spray follow the road.
fn World.tick_scenery(edit self) {
  claim identical(@road, old @road) and identical(@books, old @books) and @funds == old @funds
  claim @june_order == old @june_order and @tusks_found() >= (old self).tusks_found()

  @tundra.endure(@road.date.weather(), 1.5)
  for edit tusk in @tusks {
    if tusk.heave(@road) { @news.push(:tusk_found) }
  }

  @kick_up()
}

fn World.kick_up(edit self) {
  if @bus is some(bus) { bus.kick_up(edit @spray, @road) }
}

// Gravel that has carried the bus can't be taken back.
fn World.note_wheels(edit self) {
  claim identical(self, World { ..old self, chances: @chances }) and @has_kept_jobs_since(old self)

  if @bus is some(bus) {
    for place in bus.places() { @chances.drive_on(place) }
  }
}

fn World.drive_bus(edit self, seconds: F32) {
  claim @road.has_only_aged(old @road) and @has_earned_since(old self)

  // The bus drives on the real road. A ride goes on the record only as the bus's step ends it, and
  // the player is told what it paid.
  claim before Bus.step(_, _, driven) { identical(driven, old @road) }
  claim if @rides.size > old @rides.size {
    any Bus.step(_, _, _) returned some(ride) {
      @rides == old @rides + [ride]
        and @news.has(:trip(ride, @funds - old @funds))
        and @books.present.fares == @funds - old @funds
    }
  }

  if edit @bus is some(bus) {
    drained = @road.ground.drained
    outcome = bus.step(seconds, edit @road)
    @books.enter_settling(@road.ground.drained - drained)
    ride = outcome else return
    @bus = none
    sights = if ride == :turned_back { 0 } else { @tusks.count(tusk => tusk.is_found) }
    fares = ride.fares + sights * tusk_fares
    @funds += fares
    @books.enter_ride(ride, fares)
    @rides.push(ride)
    @news.push(:trip(ride, fares))
    if @rides.size == summers_to_last { @news.push(:anniversary(@crossings())) }
  }
}

// Carries out an order, and returns the quote that it went by.
fn World.fill_road(edit self, chosen_cm: DepthCm) -> Quote {
  claim result == work_orders.quote((old @road).sags_mm(), chosen_cm, old @funds)
  claim match result.fill {
    some(fill) => work_orders.is_filled_to(fill.depth_cm, old @road, @road)
      and old @funds - @funds == fill.price
      and fill.price == tools.worth(@road) - tools.worth(old @road) + 2_000
      and @books.present.call_outs == old @books.present.call_outs + 2_000
    none => identical(self, old self)
  }

  claim @rides == old @rides

  quote = work_orders.carry_out(chosen_cm, edit @road, edit @funds)
  if quote.fill is some(fill) {
    @books.enter_work(:gravel, fill.price - call_out_price)
    @books.enter_call_out(call_out_price)
  }

  quote
}

// What the player has, down to the water and snow on each column.
spec data Holdings { covers: [Cover], pipes: [Pipe], funds: Int }

spec fn World.holdings(self) -> Holdings {
  Holdings { covers: @road.covers, pipes: @road.pipes, funds: @funds }
}

// What they'd have if that work were taken back.
spec fn World.holdings_without(self, work: Chance?) -> Holdings {
  job = work?.job else return @holdings()
  Holdings {
    covers: chances.covers_without(work, @road.covers),
    pipes: @road.pipes[..@road.pipes.size - job.pipes.size],
    funds: @funds + job.listed_cost(),
  }
}

// Unlike June's order, this one can be undone.
pub fn World.fill_now(edit self, chosen_cm: DepthCm) {
  claim match work_orders.quote((old @road).sags_mm(), chosen_cm, old @funds).fill {
    some(fill) => work_orders.is_filled_to(fill.depth_cm, old @road, @road)
      and old @funds - @funds == fill.price
      and chances.is_open(@chances.latest)
      and identical(@holdings_without(@chances.latest), (old self).holdings())
    none => identical(self, old self)
  }

  claim @rides == old @rides

  covers = copy @road.covers
  if @fill_road(chosen_cm).fill is not none {
    @chances.add_fill(covers, @road.covers, call_out_price)
  }
}

pub fn World.can_undo(self) -> Bool { @crew.stroke is none and @chances.is_open() }

// A finished year never changes, so the refund is booked in this one, whenever the work was paid
// for.
pub fn World.undo(edit self) {
  claim if old @crew.stroke is none and chances.is_open(old @chances.latest) {
    identical(@holdings(), (old self).holdings_without(old @chances.latest))
      and @chances.latest is none
      and @chances.held is none
  } else {
    identical(self, old self)
  }

  // Nobody gains or loses by it: the refund is the price of what goes, and the job's own call-out.
  claim @funds - old @funds
    == tools.worth(old @road) - tools.worth(@road) - @call_outs_since(old self)
  claim @call_outs_since(old self) == 0
    or old @chances.latest?.job.call_out == -@call_outs_since(old self)
  claim @road.ground == old @road.ground and @road.date == old @road.date and @rides == old @rides

  if not @can_undo() { return }

  job = @chances.take_latest() else panic("an open chance has a job")
  job.take_back(edit @road)
  @funds += job.cost()
  @books.enter_work(:gravel, -job.gravel_cost())
  @books.enter_work(:insulation, -job.insulation_cost())
  @books.enter_work(:pipe, -job.pipes_cost())
  @books.enter_call_out(-job.call_out)
  @news.push(:undone(job.cost()))
}

pub fn World.set_june_order(edit self, depth_cm: DepthCm?) { @june_order = depth_cm }

// In how many summers the bus has got through.
pub fn World.crossings(self) -> Int { @rides.count(ride => ride != :turned_back) }

// Returns what has happened since the last call.
pub fn World.take_news(edit self) -> List<News> { replace(edit @news, []) }

pub fn World.point(edit self, at: Vec2?) { @crew.point(at) }

// A click may begin and end between two frames, so the work starts at once.
pub fn World.start_work(edit self, tool: Tool) {
  claim if old @crew.pointer is not none { @crew.stroke?.tool == tool }
  claim if old @crew.pointer is not none { tool.keeps_to_its_job(old @road, @road) }
  claim if old @crew.pointer is not none and tool != :plow {
    identical(@holdings_without(@chances.held), (old self).holdings())
  }

  claim if old @crew.stroke is none and @funds == old @funds { identical(@chances, old @chances) }

  if @crew.pointer is not none { @chances.end_stroke() }
  @crew.start(tool, @road)
  @work(0)
}

pub fn World.stop_work(edit self) {
  claim @crew.stroke is none

  // A stroke that was the last to build becomes the latest work, whole.
  claim if (old @chances.held is not none and old @chances.latest is none) or @funds < old @funds {
    (old @crew.stroke)?.tool == :plow
      or identical(
        @holdings_without(@chances.latest),
        (old self).holdings_without(old @chances.held),
      )
  } else {
    identical(@chances.latest, old @chances.latest)
  }

  @work(0)
  @crew.stop()
  @chances.end_stroke()
}

// The crew and the spray keep their own time, whatever the calendar does.
pub fn World.work(edit self, seconds: F32) {
  // Only the tool that's being held down does anything.
  claim match old @crew.stroke {
    some(stroke) => stroke.tool.keeps_to_its_job(old @road, @road)
    none => identical(@road, old @road)
  }

  claim @crew.stroke?.tool == (old @crew.stroke)?.tool

  // All that a stroke builds and pays goes on its record, so taking it back leads to the same
  // place.
  claim if @crew.stroke?.tool != :plow {
    identical(@holdings_without(@chances.held), (old self).holdings_without(old @chances.held))
  }

  claim if @funds < old @funds {
    @chances.held is not none and @chances.latest is none
  } else {
    identical(@chances, old @chances)
  }

  @spray.step(seconds)
  (funds_before, covers_before, pipes_before) = (@funds, copy @road.covers, @road.pipes.size)
  @crew.work(seconds, edit @road, edit @funds, edit @spray)
  if @crew.stroke is some(stroke) { @books.enter_work(stroke.tool, funds_before - @funds) }

  // Only building costs money, so the plow and a refusal aren't work to undo.
  if @funds < funds_before {
    @chances.add_to_stroke(covers_before, @road.covers, @road.pipes[pipes_before..])
    prove @crew.stroke?.tool == :plow or chances.has_same_snow(covers_before, @road.covers)
    prove @holdings_without(@chances.held).funds
      == (old self).holdings_without(old @chances.held).funds
    prove @holdings_without(@chances.held).pipes
      == (old self).holdings_without(old @chances.held).pipes
  }
}
