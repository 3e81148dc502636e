// What lies on one column of ground, from the bottom up: insulation, gravel, a pond and snow. It
// decides how much of the weather the ground feels.
import shading { mix, smoothstep }
import ./climate { Weather }

// In holding heat back, a meter of each of these is worth this many meters of soil.
const dry_gravel_resistance: F32 = 1.6
const wet_gravel_resistance: F32 = 0.9
const foam_resistance: F32 = 7.0
const snow_resistance: F32 = 7.0

// Any gravel under this much lies in the groundwater, which carries heat straight through it. So
// patching a hollow doesn't stop it from sinking.
const most_useful_gravel_mm = 550

// How many degrees the midsummer sun adds to bare gravel, and to the dark water of a pond.
const sun_on_gravel: F32 = 1.0
const sun_on_water: F32 = 5.0

// A pond's bed stays this warm for as long as there's water under its ice.
const pond_bed_celsius: F32 = 2.0

pub const board_mm = 100
pub const most_boards = 2

pub type Boards = Int where 0 <= it <= most_boards

// The builders' materials are counted in whole millimeters, and the weather's in meters. `pond` is
// a pond's whole depth, which includes `pond_ice`.
pub data Cover {
  gravel_mm: Size,
  boards: Boards = 0,
  pond: F32 = 0.0,
  pond_ice: F32 = 0.0,
  snow: F32 = 0.0,
}

pub fn meters(mm: Int) -> F32 { F32(mm) / 1000 }

// The thickness of the gravel and the insulation together.
pub fn Cover.built_mm(self) -> Int { @gravel_mm + @boards * board_mm }

pub spec fn Cover.has_works_of(self, other: Cover) -> Bool {
  @gravel_mm == other.gravel_mm and @boards == other.boards
}

// The heat that reaches the top layer of soil in a tick. It's negative if the soil loses heat.
pub fn Cover.heat_into(self, soil_temperature: Int, weather: Weather) -> Int {
  wetness = smoothstep(0, 0.2, @pond)

  // Heat also has to cross half of that layer, to reach its middle.
  var resistance = 0.15
    + meters(min(@gravel_mm, most_useful_gravel_mm)) * mix(
      dry_gravel_resistance, wet_gravel_resistance, wetness,
    )
    + meters(@boards * board_mm) * foam_resistance
  var celsius = weather.celsius
  if @pond_ice > 0 and @pond > @pond_ice {
    celsius = pond_bed_celsius
  } else if @snow > 0 or @pond_ice > 0 {
    celsius = min(celsius, 0.0)
    resistance += @snow * snow_resistance + @pond_ice
  } else {
    celsius += weather.sun * mix(sun_on_gravel, sun_on_water, wetness)
  }

  // Across 0.3 m of soil this comes to a fifth of the difference, as it does between layers.
  (F32(climate.thousandths(celsius) - soil_temperature) * 0.06 / resistance).to_int_clamped()
}

// A tick of snow, rain, frost or thaw. `drift` is how many times its share of the snow the wind
// leaves here.
pub fn Cover.endure(edit self, weather: Weather, drift: F32) {
  if weather.celsius < 0 { @freeze(weather, drift) } else { @thaw(weather) }
}

fn Cover.freeze(edit self, weather: Weather, drift: F32) {
  growth = -weather.celsius * 0.00016 / (0.1 + @pond_ice + @snow * snow_resistance)
  @pond_ice = min(@pond_ice + growth, @pond)
  @snow += weather.storm * drift * 0.0005
}

fn Cover.thaw(edit self, weather: Weather) {
  melted = min(@snow, weather.celsius * 0.002 + @snow * 0.01)
  @snow -= melted
  if @snow == 0 { @pond_ice = max(@pond_ice - weather.celsius * 0.003, 0.0) }

  rain = weather.storm * 0.006
  evaporated = weather.sun * 0.0003
  @pond = max(@pond + melted * 0.4 + rain - evaporated, @pond_ice)
}
