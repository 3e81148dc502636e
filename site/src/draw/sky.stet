// The sky and the mountains. This far north, the year is one long day and one long night.
import math { tau }
import shading {
  Rgb, Vec2, black, exp, mix, noise, rgb, saturate, sin, smoothstep, srgb, vec2, white,
}
import ./scene { Scene, from_spot, rough, scatter }

pub const horizon_y: F32 = -3.2

const night_zenith = srgb(0x050a22)
const twilight_zenith = srgb(0x3f4f94)
const day_zenith = srgb(0x2f7fd6)
const night_haze = srgb(0x1d3560)
const twilight_haze = srgb(0xffb48a)
const day_haze = srgb(0xcfe9f5)
const rock = srgb(0x46608f)

// The color of the air at the horizon, which far things fade into.
pub fn haze(scene: Scene) -> Rgb { scene.by_daylight(night_haze, twilight_haze, day_haze) }

pub fn color(scene: Scene, at: Vec2) -> Rgb {
  height = horizon_y - at.y
  zenith = scene.by_daylight(night_zenith, twilight_zenith, day_zenith)
  var air = zenith.mix(haze(scene), exp(-max(height, 0.0) * 0.33)) + sunshine(scene, at)
  if scene.night() > 0 {
    air += (stars(scene, at) + aurora(scene, at.x, height)) * (scene.night() * (1 - scene.storm))
  }

  with_mountains(scene, with_clouds(scene, air.min(white), at.x, height), at.x, height)
}

// The sun rises in February and sets in November.
fn sunshine(scene: Scene, at: Vec2) -> Rgb {
  center = vec2(18 + sin((scene.months - 5.7) / 12 * tau) * 11, horizon_y + 1.2 - scene.sun * 6.6)
  distance = (at - center).length()
  tint = scene.by_daylight(rgb(0.3, 0.08, 0.04), rgb(1.0, 0.5, 0.18), rgb(1.0, 0.9, 0.65))
  tint * (exp(-distance * 0.55) * 0.55 + smoothstep(0.68, 0.42, distance).powi(2) * 2.5)
}

fn stars(scene: Scene, at: Vec2) -> Rgb {
  cell = at * 1.8
  twinkle = 0.75 + 0.25 * sin(scene.time * 3 + scatter(cell, 4) * 40)
  rgb(0.9, 0.95, 1.0)
    * (smoothstep(0.11, 0.02, from_spot(cell).length()) * scatter(cell, 3).powi(5) * twinkle)
}

// Two curtains, each with a sharp green hem and rays that fade upward into violet.
fn aurora(scene: Scene, x: F32, height: F32) -> Rgb {
  var glow = black
  for curtain in 0..2 {
    phase = F32(curtain) * 17 + scene.time * 0.22
    hem = 1.4
      + F32(curtain) * 1.5
      + noise(vec2(x * 0.13, phase)) * 3
      + sin(x * 0.6 + phase * 3) * 0.25
    above = height - hem
    rays = 0.45 + noise(vec2(x * 2.6 + above * 0.3 + scene.time * 0.8, phase)) * 0.55
    strength = smoothstep(0.2, 0.8, noise(vec2(x * 0.08 - phase * 0.6, phase * 0.4)))
    fade = smoothstep(-0.25, 0.15, above) * exp(-max(above, 0.0) * mix(1.4, 0.45, rays))
    glow += rgb(0.04, 0.8, 0.36).mix(rgb(0.45, 0.1, 0.7), saturate(above * 0.33))
      * (fade * rays * strength)
  }

  glow
}

fn with_clouds(scene: Scene, air: Rgb, x: F32, height: F32) -> Rgb {
  at = vec2(x * 0.14 - scene.time * 0.035, height * 0.55)
  density = rough(at)
  clearness = 0.56 + scene.night() * 0.2 - scene.storm * 0.36
  cloud = smoothstep(clearness, clearness + 0.14, density) * smoothstep(0.5, 2.5, height)
  lit = saturate(0.7 + (density - rough(at + vec2(0.02, 0.14))) * 3 - scene.storm * 0.3)
  air.mix(
    (rgb(0.5, 0.56, 0.72).mix(rgb(1.05, 1.03, 1), lit) * scene.light())
      * mix(1, 0.35, scene.night()),
    cloud * 0.9,
  )
}

fn with_mountains(scene: Scene, behind: Rgb, x: F32, height: F32) -> Rgb {
  if height > 3.2 { return behind }

  var color = behind
  for range in 0..2 {
    nearness = F32(range)
    along = x * mix(0.17, 0.11, nearness) + nearness * 31
    ridge = (1 - (noise(vec2(along, 2.5)) * 2 - 1).abs()) * 0.75 + rough(vec2(along * 4, 5.5)) * 0.3
    peak = ridge.powi(2) * mix(2.6, 1.1, nearness)
    gullies = rough(vec2(x * 1.1 + height * 0.9, height * 0.9 + nearness * 9))
    snowline = mix(1.35, -0.8, scene.snow) + scene.warming * 0.12 * (1 - scene.snow)
    snowy = smoothstep(0, 0.08, height - snowline + (gullies - 0.5) * 1.5)
    slope = (rock * (0.6 + gullies * 0.7)).mix(
      rgb(0.3, 0.4, 0.62).mix(rgb(0.95, 0.97, 1), smoothstep(0.35, 0.6, gullies + height * 0.1)),
      snowy,
    )
    faded = (slope * scene.light()).mix(haze(scene), mix(0.5, 0.25, nearness) * exp(-height * 0.5))
    color = color.mix(faded, scene.coverage(peak - height))
  }

  color
}
