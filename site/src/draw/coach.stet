// The bus as it's seen: a round-nosed country coach, with its passengers and their luggage.
import shading { Rgb, direction, fract, rgb, sin, srgb, vec2 }
import ../bus { Bus, axle_offset }
import ../road { Road, place_at }
import ./scene { Scene }
import ./section { road_width }
import ./sketch { Sketch }

const paint = srgb(0xf5b41e)
const cream = srgb(0xfff3d8)
const stripe = srgb(0xc8402a)
const glass = srgb(0x2e4e68)
const chrome = srgb(0xd5dde3)
const rubber = srgb(0x1e2026)

const coats: [Rgb; 5] = [
  srgb(0xe85d4a), srgb(0x58b2a0), srgb(0xf2e3c0), srgb(0x9a7fd0), srgb(0x5590e0),
]

const faces: [Rgb; 3] = [srgb(0xf0c49c), srgb(0xc98f62), srgb(0x96623f)]

const wheel_radius: F32 = 0.42

// The wheels run down the middle of the road's width.
const lane: F32 = road_width * 0.4

pub fn add(edit sketch: Sketch, scene: Scene, road: Road, bus: Bus) {
  idling = sin(scene.time * 38) * 0.008
  lean = (bus.front.at - bus.rear.at).atan2(axle_offset * 2)
  sketch.stand_at(vec2(bus.x, (bus.front.at + bus.rear.at) / 2 - lane + idling), lean)
  add_luggage(edit sketch)
  add_body(edit sketch)
  for seat in 0..5 { add_window(edit sketch, scene, bus, seat) }
  add_lamps(edit sketch, scene, bus)
  for x in [bus.x - axle_offset, bus.x + axle_offset] { add_wheel(edit sketch, road, x) }
}

fn add_body(edit sketch: Sketch) {
  sketch.box(-2.6, -2.35, 2.5, -0.6, cream, corner: 0.45)
  sketch.box(-2.6, -1.3, 2.62, -0.38, paint, corner: 0.2)
  sketch.box(-2.6, -1.32, 2.56, -1.18, stripe)
  sketch.box(-2.56, -0.55, 2.58, -0.38, paint * 0.6, corner: 0.08)
  for x in [-axle_offset, axle_offset] {
    sketch.box(x - 0.52, -0.95, x + 0.52, -0.3, rubber, corner: 0.32)
  }

  for x in [F32(-2.6), 2.6] {
    sketch.box(x - 0.16, -0.6, x + 0.16, -0.42, chrome, corner: 0.07)
  }

  for x in [F32(0.2), 0.9] {
    sketch.line(vec2(x, -1.15), vec2(x, -0.5), 0.015, paint * 0.4)
  }
}

fn add_luggage(edit sketch: Sketch) {
  sketch.box(-1.9, -2.75, -1.1, -2.35, srgb(0x8a5a36), corner: 0.07)
  sketch.box(-1.02, -2.62, -0.4, -2.35, srgb(0x3c7a8c), corner: 0.1)
  sketch.line(vec2(-0.1, -2.52), vec2(0.6, -2.52), 0.17, srgb(0xb8483a))
  sketch.line(vec2(-2.05, -2.5), vec2(0.95, -2.5), 0.022, rubber)
  for post in 0..4 {
    sketch.line(vec2(F32(post) - 2.05, -2.5), vec2(F32(post) - 2.05, -2.35), 0.022, rubber)
  }
}

// Each passenger is thrown about by the axle that's nearer to them.
fn add_window(edit sketch: Sketch, scene: Scene, bus: Bus, seat: Int) {
  x = F32(seat) * 0.96 - 1.93
  jolt = (if seat < 3 { bus.rear.speed } else { bus.front.speed }) * 0.14
  head = vec2(x + sin(scene.time * 2 + F32(seat) * 2) * 0.03, -1.7 - jolt.clamp(-0.1, 0.14))
  sketch.box(x - 0.4, -2.08, x + 0.4, -1.4, glass, corner: 0.13)
  sketch.box(x - 0.2, head.y + 0.12, x + 0.2, -1.4, coats[seat], corner: 0.07)
  sketch.disc(head + vec2(-0.02, -0.04), 0.15, coats[(seat + 2) % 5] * 0.5)
  sketch.disc(head + vec2(0.02, 0), 0.125, faces[seat % 3])
}

fn add_lamps(edit sketch: Sketch, scene: Scene, bus: Bus) {
  (head, tail) = (vec2(2.56, -0.92), vec2(-2.57, -0.92))
  sketch.disc(head, 0.12, cream)
  sketch.disc(tail, 0.09, stripe)
  sketch.glow(head, 0.5, rgb(0.6, 0.55, 0.35))
  if bus.gear != :driving and fract(scene.time * 1.6) < 0.5 {
    for lamp in [head, tail] { sketch.glow(lamp, 0.9, rgb(2.5, 0.8, 0.05)) }
  }
}

fn add_wheel(edit sketch: Sketch, road: Road, x: F32) {
  ground = road.y_at(x) - lane
  sketch.stand_at(vec2(x, ground - wheel_radius), lean: x / wheel_radius)
  sketch.disc(vec2(0, 0), wheel_radius, rubber * 1.8)
  sketch.disc(vec2(0, 0), 0.23, cream)
  for nut in 0..4 {
    sketch.disc(direction(F32(nut) * 1.571) * 0.13, 0.04, rubber)
  }

  // In a pond, the bottom of the wheel is under water.
  depth = road.covers[place_at(x)].pond
  if depth > 0.03 {
    sketch.stand_at(vec2(x, ground))
    sketch.opacity = 0.8
    sketch.box(-0.45, -depth, 0.45, 0.02, section.open_water, corner: 0.1)
    sketch.opacity = 1.0
  }
}
