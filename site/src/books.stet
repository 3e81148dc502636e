// The road's books: what came in and went out each year, in dollars.
import ./bus { Ride }
import ./tools { Tool }

pub const first_funds = 75_000

// `ride` is none until it has ended, and `fares` includes the sightseers'. The ground settles in
// millimeters of one column.
pub data Year {
  opening: Int,
  ride: Ride? = none,
  grant: Int = 0,
  fares: Int = 0,
  gravel: Int = 0,
  call_outs: Int = 0,
  insulation: Int = 0,
  pipes: Int = 0,
  settled_mm: Int = 0,
}

pub fn Year.closing(self) -> Int {
  @opening + @grant + @fares - @gravel - @call_outs - @insulation - @pipes
}

// `finished` starts with year 1.
pub type Books {
  pub readonly finished: List<Year> = [],
  pub readonly present: Year = Year { opening: first_funds },
}
  // Year 1 opens with $75,000, and each other year with what the one before it closed at.
  claim (@finished.first() else @present).opening == 75_000
  claim every k, year in @finished {
    (@finished.get(k + 1) else @present).opening == year.closing()
  }
  // So the totals balance too.
  claim @present.closing()
    == 75_000
      + @total(year => year.grant)
      + @total(year => year.fares)
      - @total(year => year.gravel)
      - @total(year => year.call_outs)
      - @total(year => year.insulation)
      - @total(year => year.pipes)
  // A finished year never changes.
  claim every method { @finished.starts_with(old @finished) }

pub fn Books.new() -> Books { Books {} }

pub spec fn Books.total(self, figure: fn(Year) -> Int) -> Int {
  @finished.sum(figure) + figure(@present)
}

// All of the years, as if they were one.
pub fn Books.totals(self) -> Year {
  claim result.opening == 75_000 and result.closing() == @present.closing()
  claim result.settled_mm == @total(year => year.settled_mm)

  Year {
    opening: first_funds,
    grant: @finished.sum(year => year.grant) + @present.grant,
    fares: @finished.sum(year => year.fares) + @present.fares,
    gravel: @finished.sum(year => year.gravel) + @present.gravel,
    call_outs: @finished.sum(year => year.call_outs) + @present.call_outs,
    insulation: @finished.sum(year => year.insulation) + @present.insulation,
    pipes: @finished.sum(year => year.pipes) + @present.pipes,
    settled_mm: @finished.sum(year => year.settled_mm) + @present.settled_mm,
  }
}

pub fn Books.open_next_year(edit self, grant: Int) {
  next = Year { opening: @present.closing(), grant }
  @finished.push(replace(edit @present, next))
}

pub fn Books.enter_ride(edit self, ride: Ride, fares: Int) {
  @present.ride = ride
  @present.fares += fares
}

pub fn Books.enter_work(edit self, tool: Tool, cost: Int) {
  match tool {
    :gravel => @present.gravel += cost
    :insulation => @present.insulation += cost
    :pipe => @present.pipes += cost
    :plow => {}
  }
}

pub fn Books.enter_call_out(edit self, cost: Int) { @present.call_outs += cost }

pub fn Books.enter_settling(edit self, settled_mm: Int) { @present.settled_mm += settled_mm }
