// Ways for a test to play the world without the page. Places are in meters.
import shading { vec2 }
import ./climate { Date, Month }
import ./geology
import ./road { Road }
import ./tools { Tool }
import ./world { World }

// The first road in May, with the hollow that it opens with. That's deepest at column 81.
pub fn road_with_a_hollow() -> Road {
  var road = Road(1, Date.first_of(0, :may))
  road.start_hollow(geology.wedges(1)[3])
  road
}

// The world counts its years from 0.
pub fn run_until(edit world: World, year: Int, month: Month) {
  while world.road.date.ticks < Date.first_of(year, month).ticks { world.advance(0.1) }
}

pub fn press(edit world: World, tool: Tool, x: F32, depth: F32 = 3.0) {
  world.point(vec2(x, depth))
  world.start_work(tool)
}

pub fn click(edit world: World, tool: Tool, x: F32, depth: F32 = 3.0) {
  press(edit world, tool, x, depth: depth)
  world.stop_work()
}
