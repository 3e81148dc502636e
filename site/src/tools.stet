// The player's tools, which turn a stroke of the pointer into works on the road.
import shading { Vec2 }
import ./column { Depth }
import ./cover { Boards, Cover }
import ./ground { Place, column_count }
import ./road { Road, place_at }
import ./works { Refusal }

// `reach` is how many columns the tool covers on each side of the pointer.
pub table Tool | label: Str     | reach: Size {
  gravel       | "Gravel"       | 6
  insulation   | "Insulation"   | 1
  pipe         | "Cooling pipe" | 0
  plow         | "Plow"         | 4
}

const pour_mm_per_second: F32 = 1200.0

// Even the quickest click pours for this long.
const shortest_pour_seconds: F32 = 0.1

const shallowest_pipe = 5
const deepest_pipe = 16

// One press of the pointer. `at` is where it was last seen. It adds one board to what each column
// had at first, so that lingering over a spot doesn't spend more.
pub type Stroke {
  pub readonly tool: Tool,
  at: Vec2,
  boards_at_first: List<Boards>,
  is_new: Bool = true,
} where boards_at_first.size == column_count

pub fn Stroke.new(tool: Tool, at: Vec2, road: Road) -> Stroke {
  Stroke { tool, at, boards_at_first: road.covers.map(cover => cover.boards) }
}

// A pipe goes down to where the pointer is, as far as the drill allows.
pub fn pipe_depth_at(road: Road, at: Vec2) -> Depth {
  road.depth_at(place_at(at.x), at.y).clamp(shallowest_pipe, deepest_pipe)
}

// What it would cost to hold Gravel at `place` until all that it reaches is level.
pub fn price_to_level(sags_mm: [Int], place: Place) -> Int {
  require sags_mm.size == column_count

  reach = Tool.gravel.reach
  works.price_to_fill(sags_mm[max(place - reach, 0)..min(place + reach + 1, column_count)], 0)
}

// The columns that were changed, and the last reason why any other wasn't.
pub data Progress { changed: List<Place> = [], refusal: Refusal? = none }

// What the gravel, boards and pipes in a road would cost. A board takes the place of some gravel,
// which isn't refunded.
pub spec fn worth(road: Road) -> Int {
  claim result == road.total_built_mm() * 6 + road.total_boards() * 450 + road.pipes.size * 9_000

  road.covers.sum(cover => cover.built_mm() * 6 + cover.boards * 450) + road.pipes.size * 9_000
}

// What holds for any tool: the earth and the date stay as they were, nothing that was built is
// taken away, and no column is raised above level.
pub spec fn is_fair_work(before: Road, after: Road) -> Bool {
  after.ground == before.ground
    and after.date == before.date
    and after.pipes.starts_with(before.pipes)
    and every place in 0..column_count {
      after.covers[place].boards >= before.covers[place].boards
        and min(before.sag_mm(place), 0) <= after.sag_mm(place) <= before.sag_mm(place)
    }
}

// Each tool changes only what it's for. Gravel also pushes the water out of a hollow.
pub spec fn Tool.keeps_to_its_job(self, before: Road, after: Road) -> Bool {
  claim if result and self != :gravel { after.total_built_mm() == before.total_built_mm() }
  claim if result and self != :insulation { after.total_boards() == before.total_boards() }

  (self == :pipe or after.pipes == before.pipes)
    and every place in 0..column_count { @may_change(before.covers[place], after.covers[place]) }
}

spec fn Tool.may_change(self, was: Cover, now: Cover) -> Bool {
  match self {
    :gravel => now.boards == was.boards and identical(now.snow, was.snow)
    :insulation => now.built_mm() == was.built_mm()
      and identical(now, Cover { ..was, gravel_mm: now.gravel_mm, boards: now.boards })
    :pipe => identical(now, was)
    :plow => identical(now, Cover { ..was, snow: now.snow })
  }
}

// Works on every column that the pointer has crossed since the last call.
pub fn Stroke.extend(
  edit self,
  to: Vec2,
  seconds: F32,
  edit road: Road,
  edit funds: Size,
) -> Progress {
  claim @tool == old @tool and @tool.keeps_to_its_job(old road, road)
  claim is_fair_work(old road, road)
  claim old funds - funds == worth(road) - worth(old road)
  claim funds < old funds or (funds == old funds and (@tool == :plow or identical(road, old road)))

  // It touches no column that's out of the tool's reach.
  claim every place in 0..column_count {
    place_at(min(old @at.x, to.x)) - @tool.reach
        <= place
        <= place_at(max(old @at.x, to.x)) + @tool.reach
      or identical(road.covers[place], (old road).covers[place])
  }

  // On the surface, it reports work just where something was built or cleared.
  claim if @tool != :pipe {
    every place in 0..column_count {
      result.changed.has(place) != identical(road.covers[place], (old road).covers[place])
    }
  }

  (from, is_new) = (replace(edit @at, to), replace(edit @is_new, false))
  var progress = Progress {}
  if @tool == :pipe and not is_new { return progress }

  first = max(place_at(min(from.x, to.x)) - @tool.reach, 0)
  last = min(place_at(max(from.x, to.x)) + @tool.reach, column_count - 1)

  pour_seconds = if is_new { max(seconds, shortest_pour_seconds) } else { seconds }
  fill_to_mm = fill_level(
    List.filled_by(last + 1 - first, k => road.sag_mm(first + k)),
    (pour_seconds * pour_mm_per_second).to_int_clamped(1, 10_000),
    funds / works.gravel_price,
  )

  for place in first..=last {
    invariant if @tool != :pipe {
      every other in 0..column_count {
        progress.changed.has(other) != identical(road.covers[other], (old road).covers[other])
      }
    }

    invariant every done in progress.changed { done < place }

    @work_on(place, fill_to_mm, edit road, edit funds) catch refusal {
      // Running out of money matters more than finding nothing to do.
      if progress.refusal != :no_money { progress.refusal = refusal }
      continue
    }

    progress.changed.push(place)
  }

  progress
}

// Gravel finds the lowest spot, and fills the hollow from there up, by as much as `rise_mm`. This
// is the sag that it fills to. It stops at a level that the money covers in every column, or the
// first columns would take it all. What's left over goes on the next millimeter.
fn fill_level(sags: [Int], rise_mm: Int, affordable_mm: Int) -> Int {
  claim result >= 0

  deepest = sags.max() else 0
  var level = max(deepest - 1, 0)
  while level > max(deepest - rise_mm, 0)
      and sags.sum(sag => max(sag - (level - 1), 0)) <= affordable_mm {
    level -= 1
  }

  level
}

fn Stroke.work_on(self, place: Place, fill_to_mm: Int, edit road: Road, edit funds: Size) {
  match @tool {
    :gravel => {
      sag_mm = road.sag_mm(place)
      if sag_mm <= fill_to_mm { fail Refusal.already_level }
      works.lay_gravel(edit road.covers[place], edit funds, sag_mm, sag_mm - fill_to_mm)
    }
    :insulation => {
      if road.covers[place].boards > @boards_at_first[place] { fail Refusal.fully_insulated }
      works.lay_board(edit road.covers[place], edit funds)
    }
    :pipe => {
      depth = pipe_depth_at(road, @at)
      works.sink_pipe(edit road.pipes, edit funds, place, depth)
    }
    :plow => works.plow(edit road.covers[place])
  }
}
