// The plain between the road and the mountains. Ice wedges split it into polygons, and ponds open
// beside the road wherever the ground has sunk.
import shading { Rgb, Vec2, mix, noise, saturate, smoothstep, srgb, vec2 }
import ../road { length_meters }
import ./scene { Scene, rough, scatter }
import ./section { road_width }
import ./sky { horizon_y }
import ./terrain { Strip }

const spring_moss = srgb(0x8a8a4a)
const summer_moss = srgb(0x5c8f38)
const summer_sedge = srgb(0xa8b84e)
const autumn_birch = srgb(0xa2503a)
const autumn_sedge = srgb(0xcfa44e)
const mud = srgb(0x3c4424)

// How far the leaves have turned, from 0.0 in summer to 1.0 in September.
pub fn autumn(scene: Scene) -> F32 { smoothstep(7.5, 8.4, scene.months) }

pub fn color(scene: Scene, at: Vec2, strips: [Strip]) -> Rgb {
  // `nearness` is 1.0 at the road and falls toward the horizon, and `plain` is a place on a map.
  nearness = (at.y - horizon_y) / -horizon_y * 0.9 + 0.1
  plain = vec2(at.x - length_meters / 2, 17) / nearness
  patches = rough(plain * 0.45)
  trough = smoothstep(0.14, 0.02, from_polygon_edge(plain * 0.2 + patches * 0.3))
    * smoothstep(0.1, 0.5, nearness)
  wetness = max(far_pond(scene, plain, trough), near_pond(at, strips, patches))

  land = plants(scene, patches, noise(at * vec2(7, 16)))
    .mix(mud, max(trough * 0.5, smoothstep(-0.09, 0, wetness) * 0.8))
  thawed = land.mix(section.water_surface(scene, at), smoothstep(0, 0.015, wetness))
  drifts = section.snow.mix(
    section.shaded_snow,
    saturate(trough * 0.3 + rough(plain * vec2(0.25, 0.9)) * 0.9 + nearness * 0.35 - 0.2),
  )
  lit = thawed.mix(drifts, smoothstep(0, 0.1, scene.snow * 1.1 - patches)) * scene.light()
  lit.mix(sky.haze(scene), smoothstep(0.6, 0.05, nearness) * 0.55)
}

fn plants(scene: Scene, patches: F32, tufts: F32) -> Rgb {
  sedge = smoothstep(0.35, 0.65, patches)
  green = spring_moss.mix(summer_moss.mix(summer_sedge, sedge), smoothstep(4.8, 5.8, scene.months))
  green.mix(autumn_birch.mix(autumn_sedge, sedge), autumn(scene)) * mix(0.82, 1.12, tufts)
}

// Each polygon is the land that's nearest to one random point. This is how much nearer that point
// is than the next.
fn from_polygon_edge(at: Vec2) -> F32 {
  var nearest: F32 = 9, second: F32 = 9
  for k in 0..9 {
    square = at.map(x => x.floor()) + vec2(F32(k % 3) - 1, F32(k / 3) - 1)
    distance = (square + vec2(scatter(square, 1), scatter(square, 2)) * 0.8 + 0.1 - at).length()
    second = min(second, max(nearest, distance))
    nearest = min(nearest, distance)
  }

  second - nearest
}

// This is positive in a pond. More of the plain floods as the climate warms.
fn far_pond(scene: Scene, plain: Vec2, trough: F32) -> F32 {
  lowness = noise(plain * vec2(0.13, 0.17) + 40) + trough * 0.05
  lowness - 0.8 + scene.warming * 0.06 - smoothstep(26, 21, plain.y) * 0.5
}

// The same for the ponds at the roadside, which stay even when the road itself has been filled.
fn near_pond(at: Vec2, strips: [Strip], patches: F32) -> F32 {
  behind = -at.y - road_width
  settled = terrain.strip_at(strips, at.x + (patches - 0.5) * 1.6).settled()
  (min(settled, 0.9) - 0.16 - (behind - 0.15).powi(2) * 0.9) * 0.5
}
