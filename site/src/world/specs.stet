// The terms that the world's claims are written in. None of this runs. It spells out its prices and
// dates, so that it doesn't share a slip with the code.
part of world

spec fn listed_fares(ride: Ride) -> Int {
  match ride {
    :smooth => 8_000
    :bumpy => 4_000
    :turned_back => 0
  }
}

spec fn has_fares_of_its_ride(year: Year, most_tusks: Int) -> Bool {
  match year.ride {
    none | some(:turned_back) => year.fares == 0
    some(ride) => 0 <= year.fares - listed_fares(ride) <= 500 * most_tusks
  }
}

spec fn World.tusks_found(self) -> Int { @tusks.count(tusk => tusk.is_found) }

// The money that has come in since `earlier` is $4,000 for each new year, the fares of each ride,
// and $500 for each tusk that had been found when a bus got through. What has gone out is the price
// of what's been built, and the call-outs.
spec fn World.has_earned_since(self, earlier: World) -> Bool {
  claim if result and @road.has_only_aged(earlier.road) and @call_outs_since(earlier) == 0 {
    @funds >= earlier.funds
  }

  grants = 4_000 * (@road.date.year() - earlier.road.date.year())
  fares = @rides.sum(listed_fares) - earlier.rides.sum(listed_fares)
  crossings = @crossings() - earlier.crossings()
  spent = tools.worth(@road) - tools.worth(earlier.road) + @call_outs_since(earlier)
  from_tusks = @funds - earlier.funds + spent - grants - fares

  @rides.starts_with(earlier.rides)
    and @road.date.ticks >= earlier.road.date.ticks
    and @tusks_found() >= earlier.tusks_found()
    and crossings >= 0
    and 500 * earlier.tusks_found() * crossings <= from_tusks <= 500 * @tusks_found() * crossings
}

proof fn earnings_add_up(first: World, second: World, third: World) {
  require second.has_earned_since(first) and third.has_earned_since(second)

  claim third.has_earned_since(first)
}

spec fn World.call_outs_since(self, earlier: World) -> Int {
  @books.total(year => year.call_outs) - earlier.books.total(year => year.call_outs)
}

// How many times June 20 has come. It's 191 days before the year ends.
spec fn junes(date: Date) -> Int { (date.ticks + 191 * 4) / 1_440 }

spec fn World.orders_due_since(self, earlier: World) -> Int {
  if earlier.june_order is none { 0 } else { junes(@road.date) - junes(earlier.road.date) }
}

// There has been at most one call-out for each order that fell due, and the road has only aged,
// apart from the gravel that those laid.
spec fn World.has_kept_to_orders_since(self, earlier: World) -> Bool {
  @june_order == earlier.june_order
    and 0 <= @call_outs_since(earlier) <= 2_000 * @orders_due_since(earlier)
    and @road.has_only_aged_or_got_gravel(earlier.road)
    and if @call_outs_since(earlier) == 0 { @road.has_only_aged(earlier.road) }
}

// Time doesn't change what Undo would take or pay, and no chance outlasts a June that lays gravel.
spec fn World.has_kept_jobs_since(self, earlier: World) -> Bool {
  @chances.have_only_aged(earlier.chances)
    and if @call_outs_since(earlier) > 0 {
      not chances.is_open(@chances.held) and not chances.is_open(@chances.latest)
    }
}

// What the player has, down to the water and snow on each column.
spec data Holdings { covers: [Cover], pipes: [Pipe], funds: Int }

spec fn World.holdings(self) -> Holdings {
  Holdings { covers: @road.covers, pipes: @road.pipes, funds: @funds }
}

// What they'd have if that work were taken back.
spec fn World.holdings_without(self, work: Chance?) -> Holdings {
  job = work?.job else return @holdings()
  Holdings {
    covers: chances.covers_without(work, @road.covers),
    pipes: @road.pipes[..@road.pipes.size - job.pipes.size],
    funds: @funds + job.listed_cost(),
  }
}
