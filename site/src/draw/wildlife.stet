// The animals. They have no state, since the time of year says where each one is.
import shading { Vec2, direction, mix, random, sin, smoothstep, srgb, vec2 }
import ../road { length_meters, middle_of }
import ./scene { Scene }
import ./section { road_width }
import ./sketch { Sketch }
import ./terrain { Strip }

const hide = srgb(0x6b5240)
const mane = srgb(0xe6dcc8)
const antler = srgb(0x3e2e22)
const goose = srgb(0x2e3440)
const duck_body = srgb(0xf4efe4)
const duck_head = srgb(0x1d4d3a)
const bill = srgb(0xf0a020)

// Ducks settle on the ponds where the ground has sunk by this many meters.
const duck_depth: F32 = 0.4

// Caribou cross the snow in late winter.
pub fn add_herd(edit sketch: Sketch, scene: Scene) {
  if not 0.3 < scene.months < 4.6 { return }

  lead = mix(-2, length_meters + 14, (scene.months - 0.3) / 4.3)
  for k in 0..9 {
    nearness = F32(k) / 8
    sketch.stand_at(
      vec2(lead - F32(k * 4 % 9) * 1.35 - random(k) * 0.6, mix(-2.3, -1.55, nearness)),
      scale: mix(0.42, 0.62, nearness),
    )
    add_caribou(edit sketch, scene.time * 13 + F32(k) * 1.9)
  }
}

// `stride` is the angle that the legs have reached in their cycle.
fn add_caribou(edit sketch: Sketch, stride: F32) {
  bounce = vec2(0, sin(stride) * 0.06)
  for leg in 0..4 {
    hip = vec2(if leg < 2 { -0.5 } else { 0.45 }, -0.85) + bounce
    swing = stride + F32(leg % 2) * 0.8 + F32(leg / 2) * 3
    knee = hip + direction(1.57 + sin(swing) * 0.6) * 0.45
    sketch.line(hip, knee, 0.09, hide * 0.7, end_radius: 0.045)
    sketch.line(knee, knee + direction(1.8 + sin(swing - 0.9) * 0.7) * 0.42, 0.04, hide * 0.5)
  }

  head = vec2(0.95, -1.38) + bounce
  sketch.disc(vec2(-0.75, -1.12) + bounce, 0.1, mane)
  sketch.line(vec2(-0.45, -1) + bounce, vec2(0.35, -1.03) + bounce, 0.28, hide, end_radius: 0.31)
  sketch.line(vec2(0.55, -1.05) + bounce, head, 0.22, mane, end_radius: 0.13)
  sketch.line(head, head + vec2(0.33, 0.08), 0.12, hide, end_radius: 0.07)

  fork = head + vec2(-0.35, -0.5)
  sketch.line(head, fork, 0.035, antler)
  for tine in [vec2(0.3, -0.45), vec2(-0.1, -0.35), vec2(0.45, 0)] {
    sketch.line(fork, fork + tine, 0.03, antler)
  }
}

// Geese fly in during May, and leave in September.
pub fn add_geese(edit sketch: Sketch, scene: Scene) {
  is_arriving = scene.months < 7
  flown = (scene.months - (if is_arriving { 4.0 } else { 8.0 })) / 1.7
  if not 0 < flown < 1 { return }

  heading: F32 = if is_arriving { 1 } else { -1 }
  for k in -5..=5 {
    along = mix(-19, 24, flown) - F32(k.abs()) * 0.75
    at = vec2(length_meters / 2 + along * heading, -7.3 + F32(k) * 0.22 + sin(along * 0.3) * 0.2)
    sketch.stand_at(at, scale: heading)
    sketch.line(vec2(-0.12, 0), vec2(0.25, -0.02), 0.05, goose, end_radius: 0.02)
    sketch.triangle(vec2(-0.03, 0), vec2(-0.1, sin(scene.time * 10 + F32(k)) * 0.3), 0.08, goose)
  }
}

// The columns where a pond is deepest, if it's deep enough for ducks.
fn duck_ponds(strips: [Strip]) -> List<Int> {
  var places = List<Int>()
  for place in 4..strips.size - 4 {
    settled = strips[place].settled()
    is_apart = place - (places.last() else -99) > 8
    if is_apart
        and settled > duck_depth
        and strips[place - 4..place + 5].all(near => near.settled() <= settled) {
      places.push(place)
    }
  }

  places
}

pub fn add_ducks(edit sketch: Sketch, scene: Scene, strips: [Strip]) {
  presence = smoothstep(5.3, 5.5, scene.months) * smoothstep(8.4, 8.2, scene.months)
  if presence == 0 { return }

  sketch.opacity = presence
  for pond, place in duck_ponds(strips) {
    for k in 0..2 {
      paddle = scene.time * 0.5 + F32(pond * 2 + k) * 2.1
      at = vec2(middle_of(place) + sin(paddle) * 0.6, -road_width - 0.4 + F32(k) * 0.2)
      add_duck(edit sketch, at, if paddle.cos() > 0 { 1 } else { -1 })
    }
  }

  sketch.opacity = 1.0
}

fn add_duck(edit sketch: Sketch, at: Vec2, heading: F32) {
  sketch.stand_at(at, scale: heading)
  sketch.line(vec2(0.06, -0.06), vec2(-0.2, -0.12), 0.09, duck_body, end_radius: 0.03)
  sketch.line(vec2(0.15, -0.22), vec2(0.26, -0.2), 0.022, bill)
  sketch.line(vec2(0.11, -0.13), vec2(0.13, -0.22), 0.04, duck_head, end_radius: 0.06)
}
