// The ground on the cut face: soil that's warm brown when it's thawed and slate blue when it's
// frozen, with ice and meltwater in it.
import shading { Rgb, Vec2, mix, noise, saturate, smoothstep, srgb, vec2 }
import ./heat
import ./scene { Scene, from_spot, rough, scatter }
import ./terrain { Cell, Sample, bedrock_y }

const peat = srgb(0x4a2c1a)
const thawed_silt = srgb(0x96602f)
const thaw_front = srgb(0xf0a850)
const barely_frozen = srgb(0x66688a)
const hard_frozen = srgb(0x3a6cb0)
const deep_ice = srgb(0x6cc0e6)
const bright_ice = srgb(0xe2f8ff)
const meltwater = srgb(0x14708c)
const bedrock = srgb(0x2c3048)

pub fn color(scene: Scene, at: Vec2, cells: [Cell]) -> Rgb {
  // Reading the ground a little to one side gives the wedges ragged edges.
  ragged = (rough(at * vec2(0.5, 1.1)) - 0.5) * smoothstep(1.0, 3.0, at.y) * 0.7
  sample = terrain.sample(cells, at + vec2(ragged, 0))
  if scene.shows_heat and at.y < bedrock_y { return heat.color(sample.cell) }

  // Patterns are drawn where the earth first lay, so they bend as it sinks.
  origin = vec2(at.x, sample.layers * 0.3)
  grain = rough(origin * vec2(2.2, 3.0)) - 0.5
  earth = with_ice(soil(origin, sample, grain), origin, sample, grain)
  rock_top = bedrock_y - 0.15 - rough(vec2(at.x * 0.5, 7.0)) * 0.9
  earth.mix(bedrock * (0.6 + rough(at * vec2(0.8, 3.0))), scene.coverage(at.y - rock_top))
    * mix(1, 0.62, saturate(at.y / 10))
}

fn soil(origin: Vec2, sample: Sample, grain: F32) -> Rgb {
  frozen = barely_frozen.mix(hard_frozen, smoothstep(0, -9, sample.cell.celsius))
  thawed = peat.mix(thawed_silt, smoothstep(0.1, 0.6, origin.y + grain * 0.5))
  thaw = sample.cell.thawed + grain * 0.3
  front = smoothstep(0.16, 0.0, (thaw - 0.5).abs())
  color = frozen.mix(thawed, smoothstep(0.44, 0.56, thaw)).mix(thaw_front, front * 0.4)

  wave = noise(origin * vec2(0.2, 0.4)) * 0.7 + grain * 0.08
  strata = smoothstep(0.3, 0.7, noise(vec2(origin.x * 0.04, (origin.y + wave) * 2.8)))
  color * (0.78 + strata * 0.36 + grain * 0.25 + stones(origin * 2.2))
}

// How much lighter or darker a stone makes a point. Each is lit from above.
fn stones(at: Vec2) -> F32 {
  offset = from_spot(at)
  radius = scatter(at, 3).powi(6) * 0.27
  inside = smoothstep(0, 0.05, radius - (offset * vec2(1, 1.45)).length())
  inside * (0.45 - offset.y * 3.5)
}

// Where there's little ice it lies in thin lenses, and where there's much it's a solid wedge.
fn with_ice(soil_color: Rgb, origin: Vec2, sample: Sample, grain: F32) -> Rgb {
  streaks = noise(origin * vec2(1.1, 14.0))
  lens = smoothstep(0, 0.12, streaks - 1 + min(sample.cell.ice, 0.2) * 1.7)
  amount = sample.cell.ice + grain * 0.16
  wedge = smoothstep(0.42, 0.47, amount)

  // A wedge grew by one crack each winter, which left it striped from top to bottom.
  stripes = rough(vec2(origin.x * 7 + grain, origin.y * 0.35))
  ice = deep_ice.mix(
    bright_ice,
    saturate(stripes * 1.5 - 0.35 + smoothstep(0.62, 0.45, amount) * 0.6),
  )
  water = smoothstep(0.2, 0.3, sample.cell.melted + grain * 0.2)
  soil_color
    .mix(deep_ice, lens * 0.3 * (1 - water))
    .mix(ice.mix(meltwater * (0.8 + stripes * 0.6), water), wedge)
}
