// Cooling pipes. A working one is white with frost, and shows the heat rising through it.
import shading { Vec2, fract, mix, rgb, saturate, sin, srgb, vec2 }
import ../climate
import ../pipe { Pipe, heat_carried }
import ../road { Road, middle_of }
import ./scene { Scene }
import ./sketch { Sketch }

const steel = srgb(0x8d9aa6)
const dark_steel = srgb(0x2b3542)
const frost = srgb(0xd8f6ff)
const cap = srgb(0xe8502e)
const warmth = rgb(1.6, 0.55, 0.1)

// The fins stand clear of the deepest snow.
const top_y: F32 = -3.3

pub fn add(edit sketch: Sketch, scene: Scene, road: Road, pipe: Pipe) {
  heat = effort(scene, road, pipe)
  end_y = road.middle_of_layer(pipe.place, pipe.depth)
  sketch.light = scene.ground_light()
  sketch.stand_at(vec2(middle_of(pipe.place), 0))
  sketch.glow(vec2(0, end_y), 1.5, rgb(0.1, 0.4, 0.7) * heat)
  add_body(edit sketch, end_y, heat)
  if heat > 0 { add_rising_heat(edit sketch, scene, end_y, heat) }
}

pub fn add_idle(edit sketch: Sketch, road: Road, pipe: Pipe) {
  sketch.stand_at(vec2(middle_of(pipe.place), 0))
  add_body(edit sketch, road.middle_of_layer(pipe.place, pipe.depth), 0)
}

// How hard the pipe is working, from 0.0 to 1.0.
fn effort(scene: Scene, road: Road, pipe: Pipe) -> F32 {
  spec air = climate.thousandths(scene.celsius)

  // It's only drawn at work while the rule lets it work.
  claim if result > 0 { air < 0 and air < pipe.end(road.ground).temperature() }

  carried = heat_carried(climate.thousandths(scene.celsius), pipe.end(road.ground).temperature())
  saturate(F32(carried) / 3000)
}

fn add_body(edit sketch: Sketch, end_y: F32, heat: F32) {
  metal = steel.mix(frost, heat)
  sketch.line(vec2(0, top_y), vec2(0, end_y), 0.11, dark_steel)
  sketch.line(vec2(0, end_y - 0.25), vec2(0, end_y + 0.05), 0.2, dark_steel)
  sketch.line(vec2(0, top_y), vec2(0, end_y), 0.07, metal)
  sketch.line(vec2(0, end_y - 0.25), vec2(0, end_y + 0.05), 0.15, metal)
  sketch.box(-0.3, top_y + 0.1, 0.3, top_y + 1.3, dark_steel, corner: 0.05)
  for fin in 0..7 {
    y = top_y + 0.19 + F32(fin) * 0.17
    sketch.line(vec2(-0.33, y), vec2(0.33, y), 0.05, metal)
  }

  sketch.disc(vec2(0, top_y - 0.03), 0.14, cap)
}

// Beads of warmth climb from the buried end, and drift off the fins.
fn add_rising_heat(edit sketch: Sketch, scene: Scene, end_y: F32, heat: F32) {
  for bead in 0..9 {
    risen = fract(scene.time * 0.3 + F32(bead) / 9)
    y = mix(end_y, top_y - 1.5, risen)
    escaped = saturate((top_y - y) / 1.5)
    sway = sin(F32(bead) * 2.4 + y * 2) * escaped * 0.4
    sketch.glow(vec2(sway, y), 0.3 + escaped * 0.4, warmth * (heat * (1 - escaped).powi(2)))
  }
}
