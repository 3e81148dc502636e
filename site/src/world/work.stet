// What the player does to the world: strokes of a tool, orders for gravel, and Undo.
part of world

pub fn World.point(edit self, at: Vec2?) { @crew.point(at) }

// A click may begin and end between two frames, so the work starts at once.
pub fn World.start_work(edit self, tool: Tool) {
  claim if old @crew.pointer is not none { @crew.stroke?.tool == tool }
  claim if old @crew.pointer is not none { tool.keeps_to_its_job(old @road, @road) }
  claim if old @crew.pointer is not none and tool != :plow {
    identical(@holdings_without(@chances.held), (old self).holdings())
  }

  claim if old @crew.stroke is none and @funds == old @funds { identical(@chances, old @chances) }

  if @crew.pointer is not none { @chances.end_stroke() }
  @crew.start(tool, @road)
  @work(0)
}

pub fn World.stop_work(edit self) {
  claim @crew.stroke is none

  // A stroke that was the last to build becomes the latest work, whole.
  claim if (old @chances.held is not none and old @chances.latest is none) or @funds < old @funds {
    (old @crew.stroke)?.tool == :plow
      or identical(
        @holdings_without(@chances.latest),
        (old self).holdings_without(old @chances.held),
      )
  } else {
    identical(@chances.latest, old @chances.latest)
  }

  @work(0)
  @crew.stop()
  @chances.end_stroke()
}

// The crew and the spray keep their own time, whatever the calendar does.
pub fn World.work(edit self, seconds: F32) {
  // Only the tool that's being held down does anything.
  claim match old @crew.stroke {
    some(stroke) => stroke.tool.keeps_to_its_job(old @road, @road)
    none => identical(@road, old @road)
  }

  claim @crew.stroke?.tool == (old @crew.stroke)?.tool

  // All that a stroke builds and pays goes on its record, so taking it back leads to the same
  // place.
  claim if @crew.stroke?.tool != :plow {
    identical(@holdings_without(@chances.held), (old self).holdings_without(old @chances.held))
  }

  claim if @funds < old @funds {
    @chances.held is not none and @chances.latest is none
  } else {
    identical(@chances, old @chances)
  }

  @spray.step(seconds)
  (funds_before, covers_before, pipes_before) = (@funds, copy @road.covers, @road.pipes.size)
  @crew.work(seconds, edit @road, edit @funds, edit @spray)
  if @crew.stroke is some(stroke) { @books.enter_work(stroke.tool, funds_before - @funds) }

  // Only building costs money, so the plow and a refusal aren't work to undo.
  if @funds < funds_before {
    @chances.add_to_stroke(covers_before, @road.covers, @road.pipes[pipes_before..])
    prove @crew.stroke?.tool == :plow or chances.has_same_snow(covers_before, @road.covers)
    prove @holdings_without(@chances.held).funds
      == (old self).holdings_without(old @chances.held).funds
    prove @holdings_without(@chances.held).pipes
      == (old self).holdings_without(old @chances.held).pipes
  }
}

// Carries out an order, and returns the quote that it went by.
fn World.fill_road(edit self, chosen_cm: DepthCm) -> Quote {
  claim result == work_orders.quote((old @road).sags_mm(), chosen_cm, old @funds)
  claim match result.fill {
    some(fill) => work_orders.is_filled_to(fill.depth_cm, old @road, @road)
      and old @funds - @funds == fill.price
      and fill.price == tools.worth(@road) - tools.worth(old @road) + 2_000
      and @books.present.call_outs == old @books.present.call_outs + 2_000
    none => identical(self, old self)
  }

  claim @rides == old @rides

  quote = work_orders.carry_out(chosen_cm, edit @road, edit @funds)
  if quote.fill is some(fill) {
    @books.enter_work(:gravel, fill.price - call_out_price)
    @books.enter_call_out(call_out_price)
  }

  quote
}

// Unlike June's order, this one can be undone.
pub fn World.fill_now(edit self, chosen_cm: DepthCm) {
  claim match work_orders.quote((old @road).sags_mm(), chosen_cm, old @funds).fill {
    some(fill) => work_orders.is_filled_to(fill.depth_cm, old @road, @road)
      and old @funds - @funds == fill.price
      and chances.is_open(@chances.latest)
      and identical(@holdings_without(@chances.latest), (old self).holdings())
    none => identical(self, old self)
  }

  claim @rides == old @rides

  covers = copy @road.covers
  if @fill_road(chosen_cm).fill is not none {
    @chances.add_fill(covers, @road.covers, call_out_price)
  }
}

pub fn World.can_undo(self) -> Bool { @crew.stroke is none and @chances.is_open() }

// A finished year never changes, so the refund is booked in this one, whenever the work was paid
// for.
pub fn World.undo(edit self) {
  claim if old @crew.stroke is none and chances.is_open(old @chances.latest) {
    identical(@holdings(), (old self).holdings_without(old @chances.latest))
      and @chances.latest is none
      and @chances.held is none
  } else {
    identical(self, old self)
  }

  // Nobody gains or loses by it: the refund is the price of what goes, and the job's own call-out.
  claim @funds - old @funds
    == tools.worth(old @road) - tools.worth(@road) - @call_outs_since(old self)
  claim @call_outs_since(old self) == 0
    or old @chances.latest?.job.call_out == -@call_outs_since(old self)
  claim @road.ground == old @road.ground and @road.date == old @road.date and @rides == old @rides

  if not @can_undo() { return }

  job = @chances.take_latest() else panic("an open chance has a job")
  job.take_back(edit @road)
  @funds += job.cost()
  @books.enter_work(:gravel, -job.gravel_cost())
  @books.enter_work(:insulation, -job.insulation_cost())
  @books.enter_work(:pipe, -job.pipes_cost())
  @books.enter_call_out(-job.call_out)
  @news.push(:undone(job.cost()))
}
