// What's in the air: rain, snow, and whatever the crew or the bus throws up.
import shading { Rgb, fract, mix, random, saturate, sin, srgb, vec2 }
import ../road { length_meters }
import ../spray { Spray, Stuff }
import ./scene { Scene }
import ./section
import ./sketch { Sketch }
import ./terrain { Strip }

const rain = srgb(0xd6e6f5)

// The weather starts above the top of any window.
const cloud_y: F32 = -13.0
const most_drops: F32 = 700.0

table color_of(stuff: Stuff) -> Rgb {
  :gravel => section.gravel
  :foam   => section.foam
  :snow   => section.snow
  :water  => rain
  :dust   => section.roadway
}

pub fn add_spray(edit sketch: Sketch, scene: Scene, spray: Spray) {
  sketch.light = scene.ground_light()
  sketch.stand_at(vec2(0, 0))
  for bit in spray.bits {
    if bit.stuff == :dust {
      sketch.opacity = saturate(bit.life) * 0.22
      sketch.disc(bit.at, (0.5 - bit.life * 0.35) * (0.6 + bit.size * 0.6), color_of(bit.stuff))
    } else {
      sketch.opacity = saturate(bit.life * 8)
      sketch.disc(bit.at, 0.035 + bit.size * 0.05, color_of(bit.stuff) * (0.7 + bit.size * 0.5))
    }
  }

  sketch.opacity = 1.0
}

// Drops and flakes have no state. Each falls again and again, and is hidden once it has landed.
pub fn add_storm(edit sketch: Sketch, scene: Scene, strips: [Strip]) {
  sketch.light = scene.ground_light()
  sketch.stand_at(vec2(0, 0))
  is_snow = scene.celsius < 0
  for k in 0..(scene.storm * most_drops).to_int_clamped() {
    nearness = random(k * 3)
    fallen = fract(
      random(k * 3 + 1) + scene.time * mix(0.6, 1, nearness) * (if is_snow { 0.24 } else { 1.1 })
    )
    flutter = if is_snow { sin(scene.time * 2 + F32(k)) * 0.2 } else { 0 }
    at = vec2(
      fract(random(k * 3 + 2) + fallen * 0.1) * length_meters + flutter,
      cloud_y * (1 - fallen),
    )
    if at.y > terrain.strip_at(strips, at.x).top() { continue }

    if is_snow {
      sketch.opacity = mix(0.5, 0.95, nearness)
      sketch.disc(at, mix(0.025, 0.07, nearness), section.snow)
    } else {
      sketch.opacity = mix(0.25, 0.55, nearness)
      sketch.line(at - vec2(0.13, 0.45), at, 0.012, rain)
    }
  }

  sketch.opacity = 1.0
}
