// The cut face, from the snow down to the bedrock, and the strip of road that shows behind its top.
import shading { Rgb, Rgba, Vec2, fract, mix, noise, saturate, smoothstep, srgb, transparent, vec2 }
import ./earth
import ./scene { Scene, from_spot, rough, scatter }
import ./terrain { Cell, Strip }

// The road is seen from a little above, so its width shows as this much height.
pub const road_width: F32 = 0.6

pub const gravel = srgb(0x9a9184)
pub const roadway = srgb(0xcbb99a)
pub const foam = srgb(0xff7fae)
const shallows = srgb(0x3aa0b8)
const deeps = srgb(0x0f4a6e)
const pond_ice = srgb(0xb4e4f2)
pub const open_water = srgb(0x5aa6d6)
pub const snow = srgb(0xf6faff)
pub const shaded_snow = srgb(0xa9c2e6)

pub fn color(scene: Scene, at: Vec2, strips: [Strip], cells: [Cell]) -> Rgba {
  strip = terrain.strip_at(strips, at.x)
  if at.y < strip.top() - road_width - scene.pixel { return transparent }
  if at.y > strip.soil + scene.pixel {
    return (earth.color(scene, at, cells) * scene.ground_light()).opaque()
  }

  face = cover_face(scene, at, strip)
  color = (top_side(scene, at, strip) * scene.light().mix(scene.ground_light(), 0.25)).mix(
    face,
    scene.coverage(at.y - strip.top()),
  )
  color.with_alpha(scene.coverage(at.y - strip.top() + road_width))
}

fn cover_face(scene: Scene, at: Vec2, strip: Strip) -> Rgb {
  joint =
    smoothstep(0.0, 0.04, fract(at.x / 1.2)) * smoothstep(0, 0.25, fract((strip.soil - at.y) * 10))
  built = gravel_color(at).mix(
    foam * (0.65 + joint * 0.35),
    scene.coverage(at.y - strip.soil + strip.foam) * saturate(strip.foam * 50),
  )
  under_snow = built.mix(
    pond_color(scene, at, strip),
    scene.coverage(strip.road - at.y) * saturate(strip.pond * 50),
  )

  drifted = noise(vec2(at.x * 0.5, (at.y - strip.top()) * 9))
  bank = snow.mix(shaded_snow, saturate(0.35 + (at.y - strip.top()) * 0.6 + drifted * 0.25))
  (under_snow * scene.ground_light()).mix(
    bank * scene.light().mix(scene.ground_light(), 0.6),
    scene.coverage(strip.water() - at.y) * saturate(strip.snow * 50),
  )
}

fn gravel_color(at: Vec2) -> Rgb {
  cell = at * vec2(6, 7.5) + vec2(noise(at * 2.3), noise(at * 3.1 + 9)) * 1.6
  offset = from_spot(cell)
  stone = smoothstep(0.42, 0.28, offset.length())
  gravel * mix(0.6, 0.7 + scatter(cell, 3) * 0.8 - offset.y, stone)
}

fn pond_color(scene: Scene, at: Vec2, strip: Strip) -> Rgb {
  depth = at.y - strip.water()
  rays = noise(vec2(at.x * 3 + depth + scene.time * 0.4, scene.time * 0.5)) * scene.sun
  water = shallows.mix(deeps, saturate(depth * 0.9 - rays * 0.25 + 0.2))
  ice = pond_ice * (0.8 + rough(at * vec2(5, 2)) * 0.35)
  water.mix(ice, scene.coverage(strip.pond_ice - depth) * saturate(strip.pond_ice * 50))
}

// Whatever is uppermost, as it's seen from above: the roadway with its ruts, water, ice or snow.
fn top_side(scene: Scene, at: Vec2, strip: Strip) -> Rgb {
  across = (strip.top() - at.y) / road_width
  speckle = rough(at * vec2(3, 14))
  ruts = smoothstep(0.12, 0.03, ((across - 0.5).abs() - 0.22).abs())
  dry = roadway * (0.78 + speckle * 0.4 - ruts * 0.2)
  wet = water_surface(scene, at).mix(pond_ice, saturate(strip.pond_ice * 30))
  flooded = smoothstep(0.0, 0.02, strip.pond - speckle * 0.03)
  snowed = smoothstep(0.0, 0.02, strip.snow - speckle * 0.05)
  dry.mix(wet, flooded).mix(snow.mix(shaded_snow, across * 0.3 * speckle), snowed)
}

// A pond's surface, which glints where the wind ruffles it until a frost stills it.
pub fn water_surface(scene: Scene, at: Vec2) -> Rgb {
  ripples =
    noise(vec2(at.x * 1.6 + scene.time * 0.5, at.y * 22 + noise(vec2(at.x, scene.time)) * 2))
  water = (open_water * (0.8 + ripples * 0.3)).mix(snow, smoothstep(0.78, 0.95, ripples) * 0.6)
  water.mix(pond_ice, smoothstep(0, -1.5, scene.celsius))
}
