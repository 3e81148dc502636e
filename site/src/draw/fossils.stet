// The mammoths: their loose tusks, and one whole skeleton that lies deep between two wedges.
import shading { Rgb, Vec2, direction, mix, sin, srgb, vec2 }
import ../geology
import ../road { Road, column_meters, middle_of, place_at }
import ../tusks { Tusk }
import ./scene { Scene }
import ./sketch { Sketch }

const ivory = srgb(0xfff0cf)
const stained_ivory = srgb(0xc9a06a)
const outline = srgb(0x3a2a22)
const bone = srgb(0xb9b0a4)
const socket = srgb(0x343a58)

pub fn add_tusk(edit sketch: Sketch, scene: Scene, road: Road, tusk: Tusk) {
  sketch.light = scene.ground_light()
  sketch.stand_at(
    vec2(middle_of(tusk.place), tusk.root_y(road)),
    scale: if tusk.curls_left { -1 } else { 1 },
  )

  // It's a third of a circle, which stands on one end.
  (center, radius) = (vec2(0.62, -0.33) * tusks.height, tusks.height * 0.7)
  add_arc(edit sketch, center, radius, (2.65, 4.5), (0.15, 0.035), (outline, outline))
  add_arc(edit sketch, center, radius, (2.65, 4.5), (0.12, 0.01), (stained_ivory, ivory))
}

// Each pair gives a value for the arc's start and for its end.
fn add_arc(
  edit sketch: Sketch,
  center: Vec2,
  radius: F32,
  angles: (F32, F32),
  widths: (F32, F32),
  colors: (Rgb, Rgb),
) {
  for piece in 0..10 {
    (from, to) = (F32(piece) / 10, F32(piece + 1) / 10)
    sketch.line(
      center + direction(mix(angles.0, angles.1, from)) * radius,
      center + direction(mix(angles.0, angles.1, to)) * radius,
      mix(widths.0, widths.1, from * from),
      colors.0.mix(colors.1, from),
      end_radius: mix(widths.0, widths.1, to * to),
    )
  }
}

pub fn add_skeleton(edit sketch: Sketch, scene: Scene, road: Road, seed: u32) {
  wedges = geology.wedges(seed)
  place = place_at((wedges[1].middle + wedges[2].middle) / 2 * column_meters)
  sketch.light = scene.ground_light() * 0.62
  sketch.stand_at(
    vec2(middle_of(place) - 0.6, road.middle_of_layer(place, 22)),
    lean: 0.12,
    scale: 0.85,
  )
  for hip in [vec2(-1.35, -0.35), vec2(0.5, -0.55)] {
    add_leg(edit sketch, hip, 0.35, bone * 0.55)
    add_leg(edit sketch, hip, -0.15, bone)
  }

  add_spine(edit sketch)
  add_skull(edit sketch)
}

fn add_leg(edit sketch: Sketch, hip: Vec2, swing: F32, color: Rgb) {
  knee = hip + direction(1.4 - swing) * 0.95
  foot = knee + direction(1.85 - swing) * 0.8
  sketch.line(hip + vec2(-0.08, -0.3), hip, 0.22, color, end_radius: 0.13)
  sketch.line(hip, knee, 0.09, color)
  sketch.disc(knee, 0.13, color)
  sketch.line(knee, foot, 0.075, color)
  sketch.line(foot + vec2(-0.05, 0.1), foot + vec2(0.17, 0.1), 0.09, color)
}

// The back slopes up from the tail to a hump at the shoulders.
fn add_spine(edit sketch: Sketch) {
  for k in 0..18 {
    along = F32(k) / 17
    at = vec2(mix(-2.1, 1.05, along), -0.15 - sin(along * 2.1) * 1.05)
    sketch.disc(at, mix(0.045, 0.1, along), bone)
    if k < 3 { continue }

    sketch.line(at, at + vec2(-0.08, -0.1 - sin(along * 2.4) * 0.18), 0.03, bone)
    if 6 <= k <= 13 {
      bend = at + vec2(-0.16, 0.55)
      sketch.line(at, bend, 0.04, bone)
      sketch.line(bend, bend + vec2(0.1, 0.2 + along * 0.5), 0.04, bone, end_radius: 0.02)
    }
  }
}

fn add_skull(edit sketch: Sketch) {
  add_arc(edit sketch, vec2(2.45, -0.6), 0.72, (2.9, -0.2), (0.1, 0.015), (bone * 0.6, bone * 0.8))
  sketch.line(vec2(1.4, -1.3), vec2(1.65, -0.55), 0.42, bone, end_radius: 0.18)
  sketch.line(vec2(1.25, -0.7), vec2(1.5, -0.3), 0.13, bone * 0.8, end_radius: 0.06)
  sketch.disc(vec2(1.58, -1.05), 0.12, socket)
  add_arc(edit sketch, vec2(2.55, -0.5), 0.85, (3.0, -0.6), (0.11, 0.015), (bone, ivory))
}
