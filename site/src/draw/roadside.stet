// What grows and stands behind the road. It all leans as the ground under it sinks.
import shading { Vec2, direction, mix, random, sin, smoothstep, srgb, vec2 }
import ../road { column_meters, length_meters }
import ../snowbanks
import ./scene { Scene }
import ./section { road_width }
import ./sketch { Sketch }
import ./terrain { Strip, strip_at }
import ./tundra

const needles = srgb(0x1f4a38)
const bark = srgb(0x4a3528)
const willow_bark = srgb(0x7a3a2a)
const willow_leaf = srgb(0x467e44)
const autumn_leaf = srgb(0xf0c030)
const stalk = srgb(0x3c6a2c)
const fireweed = srgb(0xe8509c)
const cotton = srgb(0xffffff)
const weathered_wood = srgb(0x6b5644)

const pole_count = 6

pub fn add(edit sketch: Sketch, scene: Scene, strips: [Strip], seed: u32) {
  // The farthest trees come first, and are the smallest.
  for k in 0..22 {
    key = Int(seed) * 1000 + k * 3
    nearness = (F32(k) / 21).powi(2)
    stand(
      edit sketch,
      strips,
      random(key) * length_meters,
      mix(1.5, 0.25, nearness),
      mix(0.25, 0.95, nearness) * (0.8 + random(key + 1) * 0.4),
    )
    add_spruce(edit sketch, scene, key)
  }

  add_telegraph_line(edit sketch, strips)
  for k, place in snowbanks.thickets(seed) {
    stand(edit sketch, strips, place * column_meters - 0.5, 0.05, 1)
    add_willow(edit sketch, scene, k)
  }

  add_flowers(edit sketch, scene, strips)
}

// Where something stands that's `behind` meters up the picture from the road's far edge, and how it
// leans. The farther it is from the road, the less it feels the ground that's shown.
fn footing(strips: [Strip], x: F32, behind: F32) -> (Vec2, F32) {
  nearness = smoothstep(1.5, 0.3, behind)
  slope = (strip_at(strips, x + 0.6).settled() - strip_at(strips, x - 0.6).settled()) / 1.2
  sunk = min(strip_at(strips, x).settled(), 0.25)
  (vec2(x, sunk * nearness - road_width - behind), slope.atan() * nearness * 1.3)
}

fn stand(edit sketch: Sketch, strips: [Strip], x: F32, behind: F32, scale: F32) {
  (foot, lean) = footing(strips, x, behind)
  sketch.stand_at(foot, lean, scale)
}

fn add_spruce(edit sketch: Sketch, scene: Scene, key: Int) {
  sketch.line(vec2(0, 0), vec2(0, -3), 0.06, bark, end_radius: 0.02)
  for tier in 0..7 {
    along = F32(tier) / 6
    base = vec2(sin(scene.time * 1.1 + F32(key)) * along * along * 0.05, mix(-0.4, -3.0, along))
    width = mix(0.52, 0.17, along) * (0.8 + random(key * 7 + tier) * 0.4)
    sketch.triangle(base, base - vec2(0, 0.85), width, needles * (0.8 + along * 0.7))
    if scene.snow > 0 {
      sketch.triangle(
        base - vec2(0.03, 0.16),
        base - vec2(0, 0.6),
        width * 0.66 * scene.snow,
        section.snow,
      )
    }
  }
}

// The leaves come in June, turn in September and fall before the snow.
fn add_willow(edit sketch: Sketch, scene: Scene, key: Int) {
  leafiness = smoothstep(4.9, 5.7, scene.months) * smoothstep(9.4, 8.8, scene.months)
  for k in 0..26 {
    root = vec2((random(key * 90 + k) - 0.5) * 1.5, 0.1)
    angle = -1.57
      + root.x * 0.7
      + (random(key * 90 + k + 30) - 0.5) * 0.6
      + sin(scene.time * 1.7 + F32(k)) * 0.03
    tip = root + direction(angle) * (1.6 - F32(k) * 0.035 - root.x.abs() * 0.4)
    sketch.line(root, tip, 0.03, willow_bark, end_radius: 0.012)
    if leafiness == 0 { continue }

    leaf =
      willow_leaf.mix(autumn_leaf, tundra.autumn(scene)) * (0.5 + random(key * 90 + k + 60) * 0.9)
    for spray in 0..6 {
      at = root.mix(tip, 0.45 + F32(spray) * 0.11)
      outward = direction(angle + (if spray % 2 == 0 { 0.9 } else { -0.9 })) * 0.2 * leafiness
      sketch.line(
        at,
        at + outward,
        0.075 * leafiness,
        leaf * (0.7 + F32(spray) * 0.16),
        end_radius: 0.02,
      )
    }
  }
}

fn add_telegraph_line(edit sketch: Sketch, strips: [Strip]) {
  var last_top: Vec2? = none
  for k in -1..=pole_count {
    (foot, lean) = footing(strips, (F32(k) + 0.35) * length_meters / pole_count, 0.1)
    sketch.stand_at(foot, lean)
    sketch.line(vec2(0, 0.1), vec2(0, -3.5), 0.06, weathered_wood, end_radius: 0.045)
    sketch.line(vec2(-0.35, -3.2), vec2(0.35, -3.2), 0.035, weathered_wood)
    for x in [F32(-0.3), 0.3] { sketch.disc(vec2(x, -3.29), 0.05, cotton * 0.8) }

    top = foot + vec2(0, -3.45).rotate(direction(lean))
    if last_top is some(from) { add_wire(edit sketch, from, top) }
    last_top = top
  }
}

// A wire slackens when its poles lean together.
fn add_wire(edit sketch: Sketch, from: Vec2, to: Vec2) {
  slack = (0.4 + (length_meters / pole_count - (to - from).length()) * 0.5).clamp(0.05, 1.2)
  sketch.stand_at(Vec2.zero())
  var last = from
  for piece in 1..=10 {
    along = F32(piece) / 10
    next = from.mix(to, along) + vec2(0, slack * 4 * along * (1 - along))
    sketch.line(last, next, 0.01, bark * 0.5)
    last = next
  }
}

// Fireweed likes the dry verge, and cotton grass takes over where it gets wet.
fn add_flowers(edit sketch: Sketch, scene: Scene, strips: [Strip]) {
  bloom = smoothstep(5.2, 6.0, scene.months) * smoothstep(8.7, 8.0, scene.months)
  if bloom == 0 { return }

  for k in 0..120 {
    x = random(k / 5 + 500) * length_meters + random(k + 600) * 1.3
    settled = strip_at(strips, x).settled()
    size = bloom * (0.7 + random(k + 800) * 0.5) * smoothstep(0.32, 0.22, settled)
    if size == 0 { continue }

    stand(edit sketch, strips, x, random(k + 1000) * 0.2, size)
    tip = vec2(sin(scene.time * 2.2 + x) * 0.04, -0.45)
    sketch.line(vec2(0, 0.05), tip, 0.014, stalk)
    if k / 5 % 3 == 0 and settled < 0.1 {
      sketch.line(tip * 0.7, tip * 1.3, 0.05, fireweed, end_radius: 0.015)
    } else {
      sketch.disc(tip * 0.8, 0.055, cotton)
    }
  }
}
