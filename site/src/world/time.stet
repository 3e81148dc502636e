// What happens as time passes. Frames are cut into steps, which move the bus and run the ticks
// that fall due. A tick is six hours of the calendar.
part of world

pub fn World.advance(edit self, seconds: F32) {
  // Apart from Every June's order, time leaves the player's gravel, boards and pipes alone, and
  // takes no money. It never brings ice back.
  claim if @orders_due_since(old self) == 0 { @road.has_only_aged(old @road) }
  claim if @orders_due_since(old self) == 0 { @funds >= old @funds }
  claim @has_kept_to_orders_since(old self)
  claim @has_earned_since(old self)
  claim @has_kept_jobs_since(old self)

  steps = (seconds / longest_step).ceil().to_int_clamped()
  for _ in 0..steps {
    invariant @has_kept_to_orders_since(old self) and @has_earned_since(old self)
    invariant @has_kept_jobs_since(old self)

    spec before = self
    prove seconds > 0
    prove seconds / F32(steps) >= 0
    @step(seconds / F32(steps))
    proof earnings_add_up(old self, before, self)
  }
}

fn World.step(edit self, seconds: F32) {
  claim @has_kept_to_orders_since(old self) and @has_earned_since(old self)
  claim if seconds >= 0 { @has_kept_jobs_since(old self) }

  @time += F64(seconds)
  @chances.pass_time(seconds)

  // The wheels count at both ends of the step. They may be leaving gravel that has just been laid
  // under them, or arriving on some that could otherwise be undone before the next step.
  @note_wheels()
  @drive_bus(seconds)
  @note_wheels()

  @ticks_due += seconds * calendar.ticks_per_second(@road.date)
  while @ticks_due >= 1 {
    invariant @has_kept_to_orders_since(old self) and @has_earned_since(old self)
    invariant if seconds >= 0 { @has_kept_jobs_since(old self) }

    @ticks_due -= 1
    spec before = self
    @tick()
    proof earnings_add_up(old self, before, self)
  }
}

fn World.tick(edit self) {
  claim @has_kept_to_orders_since(old self) and @has_earned_since(old self)
  claim @rides == old @rides and @has_kept_jobs_since(old self)

  // While Every June is on, its order is carried out once each June 20, and on no other day.
  claim World.fill_road.calls.size == @orders_due_since(old self)
  claim before World.fill_road(_, depth_cm) { old @june_order == depth_cm }

  // The calendar waits only at the very end of December.
  claim @road.date.ticks == old @road.date.ticks + 1
    or (identical(@road, old @road) and @road.date.ticks % 1_440 == 1_439)

  @calendar = @calendar.next(@bus is not none and @road.date.is_last_of_year())
  if @calendar == :running {
    @turn_date()
    @tick_scenery()
    if @road.date.is_day(:june, 20) and @june_order is some(depth_cm) {
      quote = @fill_road(depth_cm)
      @note_june_order(quote)
    }
  }

  if @bus is some(bus) { bus.kick_up(edit @spray, @road) }
}

// World's claims tie the books and the bus to the road's date, so one method has to move all three.
fn World.turn_date(edit self) {
  proved require @calendar == :running and (@bus is none or not @road.date.is_last_of_year())

  claim @road.has_only_aged(old @road) and @has_earned_since(old self)
  claim @road.date.ticks == old @road.date.ticks + 1
  claim @rides == old @rides and @june_order == old @june_order and @call_outs_since(old self) == 0

  settled_mm = tick_road(edit @road)
  if @road.date.is_day(:january, 1) { open_year_with_grant(edit @books, edit @funds) }
  @books.enter_settling(settled_mm)

  // It doesn't move until the next step, which is after June's order.
  if @road.date.is_day(:june, 20) { @bus = Bus() }
}

// Returns how far the ground settled.
fn tick_road(edit road: Road) -> Int {
  drained = road.ground.drained
  road.tick()
  road.ground.drained - drained
}

fn open_year_with_grant(edit books: Books, edit funds: Size) {
  funds += yearly_grant
  books.open_next_year(yearly_grant)
}

// The tundra and the tusks follow the road.
fn World.tick_scenery(edit self) {
  claim identical(@road, old @road) and identical(@books, old @books) and @funds == old @funds
  claim @june_order == old @june_order and @tusks_found() >= (old self).tusks_found()

  @tundra.endure(@road.date.weather(), 1.5)
  for edit tusk in @tusks {
    if tusk.heave(@road) { @news.push(:tusk_found) }
  }
}

// June's gravel ends any chance to undo, and the player is told unless there was nothing to fill.
fn World.note_june_order(edit self, quote: Quote) {
  match quote.fill {
    some(fill) => {
      @chances.end_all()
      @news.push(:june_filled(fill))
    }
    none => if quote.price > 0 { @news.push(:june_unpaid) }
  }
}

// Gravel that has carried the bus can't be taken back.
fn World.note_wheels(edit self) {
  claim identical(self, World { ..old self, chances: @chances }) and @has_kept_jobs_since(old self)

  if @bus is some(bus) {
    for place in bus.places() { @chances.drive_on(place) }
  }
}

fn World.drive_bus(edit self, seconds: F32) {
  claim @road.has_only_aged(old @road) and @has_earned_since(old self)

  // The bus drives on the real road. A ride goes on the record only as the bus's step ends it, and
  // the player is told what it paid.
  claim before Bus.step(_, _, driven) { identical(driven, old @road) }
  claim if @rides.size > old @rides.size {
    any Bus.step(_, _, _) returned some(ride) {
      @rides == old @rides + [ride]
        and @news.has(:trip(ride, @funds - old @funds))
        and @books.present.fares == @funds - old @funds
    }
  }

  if edit @bus is some(bus) {
    drained = @road.ground.drained
    outcome = bus.step(seconds, edit @road)
    @books.enter_settling(@road.ground.drained - drained)
    ride = outcome else return
    @bus = none
    sights = if ride == :turned_back { 0 } else { @tusks.count(tusk => tusk.is_found) }
    fares = ride.fares + sights * tusk_fares
    @funds += fares
    @books.enter_ride(ride, fares)
    @rides.push(ride)
    @news.push(:trip(ride, fares))
    if @rides.size == summers_to_last { @news.push(:anniversary(@crossings())) }
  }
}
