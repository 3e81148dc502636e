// What one piece of work has done to the road, kept so that it can be taken back.
import ./cover { Cover }
import ./ground { Place, column_count }
import ./pipe { Pipe }
import ./road { Road }
import ./works

// One column as the job last left it, and as it would have been then without the job.
data Patch { without: Cover, left: Cover }

fn Patch.raised_mm(self) -> Int { @left.built_mm() - @without.built_mm() }

fn Patch.boards(self) -> Int { @left.boards - @without.boards }

// Takes the job out of a column, and keeps whatever else has happened there since.
fn Patch.taken_from(self, now: Cover) -> Cover {
  claim now.built_mm() - result.built_mm() == @left.built_mm() - @without.built_mm()
  claim now.boards - result.boards == @left.boards - @without.boards

  var cover = Cover {
    ..now,
    gravel_mm: now.gravel_mm - (@left.gravel_mm - @without.gravel_mm),
    boards: now.boards - @boards(),
  }

  // Adding the water back would round it, so a pond that hasn't changed is put back as it was.
  if now.pond.bits() == @left.pond.bits() and now.pond_ice.bits() == @left.pond_ice.bits() {
    (cover.pond, cover.pond_ice) = (@without.pond, @without.pond_ice)
  } else {
    cover.pond += @without.pond - @left.pond
    cover.pond_ice = min(now.pond_ice + (@without.pond_ice - @left.pond_ice), cover.pond)
  }

  cover
}

pub type Job {
  patches: List<Patch>,
  pub readonly pipes: List<Pipe> = [],
  pub readonly call_out: Size,
} where patches.size == column_count

// A job that has yet to build anything on `covers`.
pub fn Job.new(covers: [Cover], call_out: Size = 0) -> Job {
  require covers.size == column_count
  claim result.listed_cost() == call_out and result.call_out == call_out and result.pipes.is_empty()
  claim every place in 0..column_count {
    identical(result.taken_from(place, covers[place]), covers[place])
  }

  Job { patches: covers.map(cover => Patch { without: cover, left: cover }), call_out }
}

// Adds work that has just turned the covers from `before` into `after`, and sunk `pipes`.
pub fn Job.add(edit self, before: [Cover], after: [Cover], pipes: [Pipe]) {
  require before.size == column_count and after.size == column_count
  claim @pipes == old @pipes + pipes and @call_out == old @call_out
  claim @listed_cost() - (old self).listed_cost()
    == 6 * (after.sum(cover => cover.built_mm()) - before.sum(cover => cover.built_mm()))
      + 450 * (after.sum(cover => cover.boards) - before.sum(cover => cover.boards))
      + 9_000 * pipes.size

  // Taking the job back leads where it did before, to the last bit of the water.
  claim every place in 0..column_count {
    identical(@taken_from(place, after[place]), Cover {
      ..(old self).taken_from(place, before[place]),
      snow: after[place].snow,
    })
  }

  for place, edit patch in @patches {
    patch = Patch { without: patch.taken_from(before[place]), left: after[place] }
  }

  @pipes.extend(pipes)
}

// The column as it would be without the job, which has nothing to do with snow.
pub spec fn Job.taken_from(self, place: Place, now: Cover) -> Cover {
  Cover { ..@patches[place].taken_from(now), snow: now.snow }
}

// Insulation and pipes leave the road as high as it was.
pub fn Job.has_laid_gravel_at(self, place: Place) -> Bool { @patches[place].raised_mm() > 0 }

// The claims spell out the prices, so that they don't share a slip with the constants.
pub spec fn Job.listed_cost(self) -> Int {
  6 * @patches.sum(patch => patch.left.built_mm() - patch.without.built_mm())
    + 450 * @patches.sum(patch => patch.left.boards - patch.without.boards)
    + 9_000 * @pipes.size
    + @call_out
}

pub fn Job.gravel_cost(self) -> Int {
  @patches.sum(patch => patch.raised_mm()) * works.gravel_price
}

pub fn Job.insulation_cost(self) -> Int {
  @patches.sum(patch => patch.boards()) * works.board_price
}

pub fn Job.pipes_cost(self) -> Int { @pipes.size * works.pipe_price }

pub fn Job.cost(self) -> Int {
  @gravel_cost() + @insulation_cost() + @pipes_cost() + @call_out
}

// The job's pipes have to be the road's newest.
pub fn Job.take_back(self, edit road: Road) {
  for place, edit cover in road.covers { cover = @patches[place].taken_from(cover) }
  road.pipes.truncate(road.pipes.size - @pipes.size)
}
