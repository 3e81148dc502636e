// The road, the ground under it, and what each six hours of weather does to them.
import shading { mix, saturate }
import ./climate { Date, Weather }
import ./column { Depth, layer_count }
import ./conduction
import ./cover { Cover, meters }
import ./geology { Wedge }
import ./ground { Ground, Place, column_count }
import ./layer { Layer, layer_mm }
import ./pipe { Pipe }
import ./ponds
import ./snowbanks

pub const first_gravel_mm = 500

// The height above bedrock at which the road was built, and should be kept.
pub const level_mm = layer_count * layer_mm + first_gravel_mm

pub const column_meters: F32 = 0.3
pub const length_meters: F32 = 36.0

const first_temperature = -3_000
const heat_to_thaw_any_layer = 40_000

// Thawed soil slumps wherever the step from one column to the next is higher than this.
const steepest_step_mm = 70

pub type Road {
  pub ground: Ground,
  pub covers: List<Cover>,
  pub pipes: List<Pipe> = [],
  pub readonly date: Date,
  drifts: List<F32>,
} where covers.size == column_count

// The column that's `x` meters along the road, or else the nearest one.
pub fn place_at(x: F32) -> Place { (x / column_meters).to_int_clamped(0, column_count - 1) }

pub fn middle_of(place: Int) -> F32 { (F32(place) + 0.5) * column_meters }

pub fn Road.new(seed: u32, date: Date) -> Road {
  claim every place in 0..column_count { result.sag_mm(place) == 0 }
  claim result.is_down_by_what_drained()

  Road {
    ground: geology.frozen_ground(seed, first_temperature),
    covers: List.filled(column_count, Cover { gravel_mm: first_gravel_mm }),
    date,
    drifts: snowbanks.drifts(seed),
  }
}

// How far the top of the gravel has sunk below level.
pub fn Road.sag_mm(self, place: Place) -> Int {
  level_mm - @ground.columns[place].height() - @covers[place].built_mm()
}

pub fn Road.sags_mm(self) -> List<Int> {
  claim result.size == column_count
  claim every place in 0..column_count { result[place] == @sag_mm(place) }

  List.filled_by(column_count, place => @sag_mm(place))
}

// Whether the player has built anything.
pub fn Road.has_works(self) -> Bool {
  not @pipes.is_empty()
    or @covers.any(cover => cover.gravel_mm > first_gravel_mm or cover.boards > 0)
}

// All of the road's hollows, added up.
pub spec fn Road.total_sag_mm(self) -> Int {
  claim result
    == column_count * level_mm
      - @ground.columns.sum(column => column.height())
      - @covers.sum(cover => cover.built_mm())

  range_list(0, column_count).sum(place => @sag_mm(place))
}

pub spec fn Road.total_built_mm(self) -> Int { @covers.sum(cover => cover.built_mm()) }

pub spec fn Road.total_boards(self) -> Int { @covers.sum(cover => cover.boards) }

// The road is below level by just the ice that has drained, less what the player has laid on it.
pub spec fn Road.is_down_by_what_drained(self) -> Bool {
  laid_mm = @covers.sum(cover => cover.gravel_mm + cover.boards * 100) - column_count * 500
  @total_sag_mm() == @ground.drained - laid_mm
}

// The top of the gravel in each column, in meters above level.
pub fn Road.profile(self) -> List<F32> {
  claim result.size == column_count
  claim every place in 0..column_count { result[place] == -meters(@sag_mm(place)) }

  List.filled_by(column_count, place => -meters(@sag_mm(place)))
}

// How many meters below level the top of the gravel is, blended between columns.
pub fn Road.y_at(self, x: F32) -> F32 {
  (left, right) = (place_at(x - column_meters / 2), place_at(x + column_meters / 2))
  along = saturate((x - middle_of(left)) / column_meters)
  mix(meters(@sag_mm(left)), meters(@sag_mm(right)), along)
}

// The layer that's `y` meters below level, or else the nearest one.
pub fn Road.depth_at(self, place: Place, y: F32) -> Depth {
  column = @ground.columns[place]
  var bottom_mm = level_mm - column.height()
  for depth, layer in column.layers {
    bottom_mm += layer.thickness()
    if y < meters(bottom_mm) { return depth }
  }

  layer_count - 1
}

// How many meters below level the top of a layer is.
pub fn Road.top_of_layer(self, place: Place, depth: Depth) -> F32 {
  meters(level_mm - @ground.columns[place].layers[depth..].sum(layer => layer.thickness()))
}

// How many meters below level the middle of a layer is.
pub fn Road.middle_of_layer(self, place: Place, depth: Depth) -> F32 {
  layers = @ground.columns[place].layers
  meters(level_mm - layers[depth..].sum(layer => layer.thickness()) + layers[depth].thickness() / 2)
}

// All that time and traffic have to leave alone: the ground follows on from what it was, and the
// player's gravel, boards and pipes are just as they were.
pub spec fn Road.has_only_aged(self, earlier: Road) -> Bool {
  claim if result {
    @total_built_mm() == earlier.total_built_mm() and @total_boards() == earlier.total_boards()
  }

  @ground.follows(earlier.ground)
    and @pipes == earlier.pipes
    and every place in 0..column_count { @covers[place].has_works_of(earlier.covers[place]) }
}

// The same, except that gravel may have been added.
pub spec fn Road.has_only_aged_or_got_gravel(self, earlier: Road) -> Bool {
  @ground.follows(earlier.ground) and @pipes == earlier.pipes and every place in 0..column_count {
    @covers[place].boards == earlier.covers[place].boards
      and @covers[place].gravel_mm >= earlier.covers[place].gravel_mm
  }
}

// However long it ages, the road drops by just the ice that drains. A column drops by the ice that
// it has lost, and by the soil that has slumped off it.
pub proof fn drops_by_what_drains(earlier: Road, later: Road) {
  require later.has_only_aged(earlier)

  claim later.total_sag_mm() - earlier.total_sag_mm()
    == later.ground.drained - earlier.ground.drained
  claim every place, column in later.ground.columns {
    was = earlier.ground.columns[place]
    later.sag_mm(place) - earlier.sag_mm(place)
      == was.ice() - column.ice() + was.soil() - column.soil()
  }
}

pub fn Road.tick(edit self) {
  spec air = climate.thousandths(Date { ticks: old @date.ticks + 1 }.weather().celsius)

  claim @has_only_aged(old self)
  claim @date.ticks == old @date.ticks + 1

  // Each pipe runs once, in the air of the new date, and no other code here can act as a pipe.
  claim before Pipe.cool(_, _, given_air) { given_air == air }
  claim before Pipe.cool(pipe, _, _) { pipe == (old @pipes)[Pipe.cool.calls.size] }
  claim Pipe.cool.calls.size == old @pipes.size
  claim never uses Layer.warm except [Pipe.cool, Road.expose, conduction.spread_heat]

  @date.ticks += 1
  (weather, profile) = (@date.weather(), @profile())
  for place in 0..column_count { @expose(place, weather, profile[place]) }
  for pipe in @pipes {
    pipe.cool(edit @ground, climate.thousandths(weather.celsius))
  }

  conduction.spread_heat(edit @ground)
  ponds.flow(edit @covers, profile)

  // The earth moves far more slowly than heat does, so once a day is enough.
  if @date.ticks % climate.ticks_per_day == 0 {
    @seep()
    @slump()
  }
}

fn Road.expose(edit self, place: Place, weather: Weather, height: F32) {
  // The weather reaches only the top layer, so this can't do a pipe's job.
  claim before Ground.warm(_, warmed, depth, _) { warmed == place and depth == 0 }

  edit cover = @covers[place]
  hollow = -(height + cover.pond + cover.snow)
  cover.endure(weather, @drifts[place] + snowbanks.hollow_drift(hollow))
  soil_temperature = @ground.columns[place].layers[0].temperature()
  @ground.warm(place, 0, cover.heat_into(soil_temperature, weather))
}

// The larger a pocket of meltwater, the faster it seeps away.
fn Road.seep(edit self) {
  for place in 0..column_count {
    @drain(place, @ground.columns[place].meltwater().ceil_div(30))
  }
}

// Meltwater that leaves the ground comes up as pond water.
pub fn Road.drain(edit self, place: Place, most_mm: Size) {
  claim @has_only_aged(old self) and @date == old @date

  // The road drops by just what drained, and only there.
  claim every other in 0..column_count {
    @sag_mm(other) - (old self).sag_mm(other)
      == if other == place { @ground.drained - old @ground.drained } else { 0 }
  }

  @covers[place].pond += meters(@ground.drain(place, most_mm))
}

fn Road.slump(edit self) {
  for left in 0..column_count - 1 {
    step = @sag_mm(left + 1) - @sag_mm(left)
    if step.abs() <= steepest_step_mm { continue }

    for depth in 0..@ground.columns[left].thawed_layers() {
      @ground.slump(left, depth, if step > 0 { :right } else { :left }, 1)
    }
  }
}

// Melts and drains the top of a wedge, as if a summer had already been at it. The thaw is deepest
// in the middle.
pub fn Road.start_hollow(edit self, wedge: Wedge) {
  claim @has_only_aged(old self) and @date == old @date

  for place in 0..column_count {
    nearness = 1 - ((F32(place) - wedge.middle) / (wedge.half_width + 1)).powi(2)
    if nearness <= 0 { continue }

    for depth in 0..6 {
      @ground.warm(
        place,
        depth,
        -@ground.columns[place].layers[depth].heat + heat_to_thaw_any_layer,
      )
    }

    goal_mm = (nearness * 430).to_int_clamped(0, 430)
    for _ in 0..6 { @drain(place, goal_mm - @sag_mm(place)) }
    for depth in 0..6 {
      @ground.warm(place, depth, -@ground.columns[place].layers[depth].heat)
    }
  }
}
