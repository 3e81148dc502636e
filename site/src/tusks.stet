// Mammoth tusks. Frozen ground holds them fast, and thawed mud slowly works them up to the surface.
import shading { random }
import ./column { Depth, layer_count }
import ./cover { meters }
import ./geology
import ./ground { Place, column_count }
import ./layer { layer_mm }
import ./road { Road }

// From its root to its tip, in meters.
pub const height: F32 = 1.5

const rise_per_tick: F32 = 0.0035

// A tusk stops rising when its root is this far under the top of the gravel.
const footing: F32 = 0.25

// The ground grips it this far above its root.
const grip_height: F32 = height * 0.6

// `grip` is the layer that holds it, and `below_grip` how many meters its root is under the top of
// that layer. So it sinks with the ground under it, and not with the ground above.
pub type Tusk {
  pub readonly place: Place,
  pub readonly curls_left: Bool,
  pub readonly is_found: Bool = false,
  grip: Depth,
  below_grip: F32,
}

// Its root is `depth` meters under the top of soil that hasn't yet settled.
pub fn Tusk.new(place: Place, depth: F32, curls_left: Bool) -> Tusk {
  grip = ((depth - grip_height) / meters(layer_mm)).to_int_clamped(0, layer_count - 1)
  Tusk { place, curls_left, grip, below_grip: depth - meters(grip * layer_mm) }
}

// They lie beside the wedges, each deeper than the last. An ordinary summer reaches the first.
pub fn buried(seed: u32) -> List<Tusk> {
  wedges = geology.wedges(seed)
  List.filled_by(4, k => {
    wedge = wedges[[3, 0, 4, 2][k]]
    curls_left = random(Int(seed) * 7 + k) < 0.5
    beside = wedge.middle + (wedge.half_width + 2.5) * (if curls_left { -1 } else { 1 })
    Tusk(beside.to_int_clamped(0, column_count - 1), 1.7 + F32(k) * 0.5, curls_left)
  })
}

pub fn Tusk.root_y(self, road: Road) -> F32 { road.top_of_layer(@place, @grip) + @below_grip }

// Runs one tick, and returns true if the tusk has just been found.
pub fn Tusk.heave(edit self, road: Road) -> Bool {
  claim @is_found == (old @is_found or result)

  root_y = @root_y(road)
  grip = road.depth_at(@place, root_y - grip_height)
  if grip != @grip {
    (@grip, @below_grip) = (grip, root_y - road.top_of_layer(@place, grip))
  }

  under_gravel = root_y - meters(road.sag_mm(@place))
  if under_gravel > footing and road.ground.columns[@place].layers[grip].is_thawed() {
    @below_grip -= rise_per_tick
  }

  if @is_found or under_gravel > height - 0.4 { return false }
  @is_found = true
  true
}
