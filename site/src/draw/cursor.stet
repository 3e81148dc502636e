// Shows what the tool in hand would work on.
import shading { Vec2, srgb, vec2, white }
import ../pipe { Pipe }
import ../road { Road, column_meters, middle_of, place_at }
import ../tools { Tool }
import ./pipes
import ./sketch { Sketch }
import ./terrain { Strip }

const marker = srgb(0xffe066)

pub fn add(edit sketch: Sketch, road: Road, strips: [Strip], tool: Tool, at: Vec2) {
  place = place_at(at.x)
  if tool == :pipe {
    sketch.opacity = 0.4
    pipes.add_idle(edit sketch, road, Pipe { place, depth: tools.pipe_depth_at(road, at) })
    sketch.opacity = 1.0
    return
  }

  strip = strips[place]
  y = match tool {
    :insulation => strip.soil
    :plow => strip.water()
    else => 0.0
  }

  reach = (F32(tool.reach) + 0.5) * column_meters
  sketch.light = white
  sketch.stand_at(vec2(middle_of(place), y))
  sketch.line(vec2(-reach, 0), vec2(reach, 0), 0.03, marker)
  for x in [-reach, reach] { sketch.triangle(vec2(x, -0.45), vec2(x, 0), 0.15, marker) }
}
