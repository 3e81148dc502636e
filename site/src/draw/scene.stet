// The light and the season at one moment. Every shader reads them, which makes the parts look like
// one place.
import shading { Camera2d, Rgb, Vec2, noise, random, rgb, saturate, smoothstep, vec2 }
import ../world { World }

// Seconds are counted afresh each hour, so that an F32 can still tell one frame from the next.
const longest_time = 3600.0

// `pixel` is a pixel's size in meters. `sun`, `storm` and `snow` run from 0.0 to 1.0.
pub data Scene {
  view: Camera2d,
  pixel: F32,
  time: F32,
  months: F32,
  celsius: F32,
  warming: F32,
  sun: F32,
  storm: F32,
  snow: F32,
  shows_heat: Bool,
}

pub fn Scene.new(world: World, view: Camera2d, pixels_across: Int, shows_heat: Bool) -> Scene {
  claim identical(result.celsius, world.road.date.weather().celsius)

  (date, weather) = (world.road.date, world.road.date.weather())
  Scene {
    view,
    pixel: view.size.x / F32(pixels_across),
    time: F32(world.time.floor_mod(longest_time)),
    months: date.months(),
    celsius: weather.celsius,
    warming: date.warming(),
    sun: weather.sun,
    storm: weather.storm,
    snow: saturate(world.tundra.snow / 0.06),
    shows_heat,
  }
}

// Picks a color for the polar night, the long twilights or the summer's day.
pub fn Scene.by_daylight(self, night: Rgb, twilight: Rgb, day: Rgb) -> Rgb {
  night.mix(twilight, smoothstep(0.06, 0.36, @sun)).mix(day, smoothstep(0.38, 0.8, @sun))
}

pub fn Scene.night(self) -> F32 { smoothstep(0.32, 0.08, @sun) }

// The light on things above the ground.
pub fn Scene.light(self) -> Rgb {
  @by_daylight(rgb(0.15, 0.23, 0.45), rgb(0.9, 0.68, 0.66), rgb(1, 0.98, 0.92))
    * (1 - @storm * 0.18)
}

// The cut face is a diagram as much as a place, so it dims only a little at night.
pub fn Scene.ground_light(self) -> Rgb { @light().mix(rgb(1, 1, 1), 0.68) }

// How much of a pixel is inside a shape, when its middle is this far inside the edge.
pub fn Scene.coverage(self, inside: F32) -> F32 { saturate(inside / @pixel + 0.5) }

// Noise at three scales. Turning each of them hides the grid that the noise is made on.
pub fn rough(at: Vec2) -> F32 {
  noise(at) * 0.57
    + noise(at.rotate(vec2(1.7, 1.3))) * 0.29
    + noise(at.rotate(vec2(2.1, 4.3))) * 0.14
}

// A random number for the square, one unit wide, that a point is in.
pub fn scatter(at: Vec2, salt: F32) -> F32 {
  column = (at.x + 4000).to_int_clamped(0, 8191)
  row = (at.y + 4000).to_int_clamped(0, 8191)
  random((column * 8192 + row) * 8 + salt.to_int_clamped(0, 7))
}

// Each square has one spot somewhere in it. This is the offset from that spot to the point.
pub fn from_spot(at: Vec2) -> Vec2 {
  at - at.map(x => x.floor()) - vec2(scatter(at, 1), scatter(at, 2)) * 0.4 - 0.3
}
