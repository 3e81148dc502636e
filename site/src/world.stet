// Everything that's in the world, and the rules that always hold of it. Its parts have the passing
// of time, the player's work, and the spec functions that the claims use.
import shading { Vec2 }
import ./books { Books, Year, first_funds }
import ./bus { Bus, Ride }
import ./calendar { Calendar }
import ./chances { Chance, Chances }
import ./climate { Date }
import ./cover { Cover }
import ./crew { Crew }
import ./geology
import ./pipe { Pipe }
import ./road { Road }
import ./spray { Spray }
import ./tools { Tool }
import ./tusks { Tusk }
import ./work_orders { DepthCm, Fill, Quote, call_out_price }

part world/time, world/work, world/specs

// The bus's springs need steps as short as this.
const longest_step: F32 = 1.0 / 60.0

// The player's goal, after which the world goes on.
pub const summers_to_last = 30

const yearly_grant = 4_000

// Sightseers pay this much more for each tusk that has been found.
pub const tusk_fares = 500

pub type News =
  | trip(ride: Ride, fares: Int)
  | tusk_found
  | anniversary(crossings: Int)
  | june_filled(Fill)
  | june_unpaid
  | undone(refund: Int)

// `rides` has one for each summer so far. `tundra` is the open country beside the road, where
// nobody plows. `time` is in seconds. `june_order` is the depth to fill to, while Every June is on.
// `ticks_due` is the part of a tick that's left over from one step for the next, and `calendar`
// says whether the date moves when a whole one is due, or is waiting for the bus.
pub type World {
  pub readonly seed: u32,
  pub readonly road: Road,
  pub readonly funds: Size = first_funds,
  pub readonly books: Books,
  pub readonly june_order: DepthCm? = none,
  pub readonly crew: Crew = Crew(),
  pub readonly bus: Bus? = none,
  pub readonly rides: List<Ride> = [],
  pub readonly tusks: List<Tusk>,
  pub readonly spray: Spray = Spray(),
  pub readonly tundra: Cover = Cover { gravel_mm: 0 },
  pub readonly time: F64 = 0.0,
  chances: Chances = Chances(),
  news: List<News> = [],
  ticks_due: F32 = 0.0,
  calendar: Calendar = :running,
}
  claim @road.is_down_by_what_drained()
  // The books are open at the calendar's year, which closes at the funds in hand.
  claim @books.finished.size == @road.date.year() and @books.present.closing() == @funds
  claim every method { @books.finished.starts_with(old @books.finished) }
  // Their totals are what has really been built, and how far the ground has really settled.
  claim @books.total(year => year.gravel) == 6 * (@road.total_built_mm() - 120 * 500)
  claim @books.total(year => year.insulation) == 450 * @road.total_boards()
  claim @books.total(year => year.pipes) == 9_000 * @road.pipes.size
  claim @books.total(year => year.settled_mm) == @road.ground.drained
  claim @books.total(year => year.grant) == 4_000 * @road.date.year()
  claim @books.present.grant == if @road.date.year() == 0 { 0 } else { 4_000 }
  // Each summer has one bus. Every finished year's row has its ride, and so has this year's once
  // the bus is in. A row's fares are that ride's.
  claim @rides.size + (if @bus is none { 0 } else { 1 }) == junes(@road.date)
  claim @rides.size >= @books.finished.size
  claim every k, year in @books.finished { year.ride == @rides.get(k) }
  claim @books.present.ride == @rides.get(@books.finished.size)
  claim every year in @books.finished { has_fares_of_its_ride(year, @tusks_found()) }
  claim has_fares_of_its_ride(@books.present, @tusks_found())
  claim if @calendar != :running { @road.date.is_last_of_year() }
  // The pipes that Undo would pull out are the ones that the work sank.
  claim if @chances.held is some(chance) { @road.pipes.ends_with(chance.job.pipes) }
  claim if @chances.latest is some(chance) { @road.pipes.ends_with(chance.job.pipes) }
  claim if @crew.stroke is none { @chances.held is none }
  // Apart from the passing of time, nothing adds, removes or warms any earth, or makes a hump, and
  // the player pays for just what's built. An order claims as much, with its call-out, and Undo
  // claims the reverse.
  claim every method except [advance, step, tick, turn_date, drive_bus, fill_road, fill_now, undo] {
    tools.is_fair_work(old @road, @road)
      and old @funds - @funds == tools.worth(@road) - tools.worth(old @road)
      and @rides == old @rides
      and @call_outs_since(old self) == 0
  }

// The world opens in July, when one wedge has already begun to give way.
pub fn World.new(seed: u32) -> World {
  var road = Road(seed, Date.first_of(0, :may))
  road.start_hollow(geology.wedges(seed)[3])
  var books = Books()
  books.enter_settling(road.ground.drained)
  var world = World { seed, road, books, tusks: tusks.buried(seed) }
  while world.road.date.month() != :july {
    world.work(longest_step)
    world.step(longest_step)
  }

  world
}

pub fn World.set_june_order(edit self, depth_cm: DepthCm?) { @june_order = depth_cm }

// In how many summers the bus has got through.
pub fn World.crossings(self) -> Int { @rides.count(ride => ride != :turned_back) }

// Returns what has happened since the last call.
pub fn World.take_news(edit self) -> List<News> { replace(edit @news, []) }
