// Everything that's in the world, and how fast its time goes.
import shading { Vec2, mix, smoothstep }
import ./climate { Date }
import ./cover { Cover }
import ./crew { Crew }
import ./geology
import ./road { Road }
import ./tools { Tool }

// Summer has more to watch, so it passes more slowly. A year takes about 40 seconds.
const summer_ticks_per_second: F32 = 22.0
const winter_ticks_per_second: F32 = 56.0

const first_funds = 30_000
const yearly_grant = 5_000

// `tundra` is the open country beside the road, where nobody plows. `time` is in seconds.
pub type World {
  pub readonly seed: u32,
  pub readonly road: Road,
  pub readonly funds: Size = first_funds,
  pub readonly crew: Crew = Crew(),
  pub readonly tundra: Cover = Cover { gravel_mm: 0 },
  pub readonly time: F64 = 0.0,
  ticks_due: F32 = 0.0,
}

// The world opens in July, when one wedge has already begun to give way.
pub fn World.new(seed: u32) -> World {
  var road = Road(seed, Date.first_of(0, :may))
  road.start_hollow(geology.wedges(seed)[3])
  while road.date.month() != :july { road.tick() }
  World { seed, road }
}

pub fn World.step(edit self, seconds: F32) {
  @time += F64(seconds)
  months = @road.date.months()
  summer = smoothstep(4.3, 5.3, months) * smoothstep(9.3, 8.3, months)
  @ticks_due += seconds * mix(winter_ticks_per_second, summer_ticks_per_second, summer)
  while @ticks_due >= 1 {
    @ticks_due -= 1
    @tick()
  }
}

fn World.tick(edit self) {
  @road.tick()
  @tundra.endure(@road.date.weather(), 1.5)
  if @road.date.is_first_of(:january) { @funds += yearly_grant }
}

pub fn World.point(edit self, at: Vec2?) { @crew.point(at) }

// A click may begin and end between two frames, so the work starts at once.
pub fn World.start_work(edit self, tool: Tool) {
  @crew.start(tool, @road)
  @work(0)
}

pub fn World.stop_work(edit self) {
  @work(0)
  @crew.stop()
}

// The crew keeps its own time, whatever the calendar does.
pub fn World.work(edit self, seconds: F32) { _ = @crew.work(seconds, edit @road, edit @funds) }
