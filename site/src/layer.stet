// One block of the ground, in whole numbers. Every block has the same footprint, so a thickness in
// millimeters is also a volume. Temperatures are in thousandths of a degree Celsius, and one unit
// of heat warms a layer by one of those.

// Every layer starts out this thick, and is this wide.
pub const layer_mm = 300

// The heat that it takes to thaw a millimeter of damp soil, and to melt a millimeter of ice.
const heat_to_thaw_soil = 120
const heat_to_melt_ice = 100

// Slumping neither strips a layer bare nor piles it up without end.
pub const least_soil = 30
pub const most_soil = 600

pub type SoilMm = Int where least_soil <= it <= most_soil
pub type IceMm = Int where 0 <= it <= layer_mm

// `ice` is all the buried ice that hasn't drained yet, whether it's solid or has melted in place.
// `heat` is 0 for a layer that's frozen through at 0 °C. More heat first thaws the soil, then melts
// the ice, and only then raises the temperature.
pub type Layer { pub readonly soil: SoilMm, pub readonly ice: IceMm, pub readonly heat: Int }
  // Ice never comes back, and only what has melted can go.
  claim every method { 0 <= old @ice - @ice <= old @meltwater() }

// A frozen layer, in which soil fills whatever the ice doesn't.
pub fn Layer.frozen(ice: IceMm, temperature: Int) -> Layer {
  require ice <= layer_mm - least_soil and temperature <= 0

  Layer { soil: layer_mm - ice, ice, heat: temperature }
}

pub fn Layer.thickness(self) -> Int { @soil + @ice }

fn Layer.heat_to_thaw(self) -> Int { @soil * heat_to_thaw_soil }

pub fn Layer.temperature(self) -> Int {
  if @heat < 0 { return @heat }
  max(@heat - @heat_to_thaw() - @ice * heat_to_melt_ice, 0)
}

pub fn Layer.is_thawed(self) -> Bool { @heat >= @heat_to_thaw() }

// How much of the soil has thawed, from 0.0 to 1.0.
pub fn Layer.thawed_share(self) -> F32 { (F32(@heat) / F32(@heat_to_thaw())).clamp(0.0, 1.0) }

// How much of the ice has melted, and is waiting to drain.
pub fn Layer.meltwater(self) -> IceMm {
  claim result <= @ice
  claim if @temperature() < 0 { result == 0 }
  claim if @temperature() > 0 { result == @ice }

  if not @is_thawed() { return 0 }
  min((@heat - @heat_to_thaw()) / heat_to_melt_ice, @ice)
}

// Heat alone never changes how much is in a layer.
pub fn Layer.warm(edit self, heat: Int) {
  claim @soil == old @soil and @ice == old @ice and @heat == old @heat + heat

  @heat += heat
}

// Lets out as much as `most` of the meltwater, and returns how much went. The water takes along the
// heat that melted it.
pub fn Layer.drain(edit self, most: Size) -> IceMm {
  claim result == min(most, old @meltwater())
  claim @soil == old @soil and @ice == old @ice - result
  claim @temperature() == old @temperature()

  water = min(most, @meltwater())
  @ice -= water
  @heat -= water * heat_to_melt_ice
  water
}

// Moves as much as `most` of the soil to another layer, and returns how much went. Only thawed soil
// can move, and it stays thawed.
pub fn Layer.slide_onto(edit self, edit other: Layer, most: Size) -> Size {
  claim result <= most
  claim @soil == old @soil - result and other.soil == old other.soil + result
  claim @ice == old @ice and other.ice == old other.ice
  claim if not old @is_thawed() { result == 0 }

  if not @is_thawed() or not other.is_thawed() { return 0 }
  soil = min(most, min(@soil - least_soil, most_soil - other.soil))
  @soil -= soil
  @heat -= soil * heat_to_thaw_soil
  other.soil += soil
  other.heat += soil * heat_to_thaw_soil
  soil
}
