// Mammoth tusks. Frozen ground holds them fast, and thawed mud slowly works them up to the surface.
import shading { random }
import ./cover { meters }
import ./geology
import ./ground { Place, column_count }
import ./road { Road }

// From its root to its tip, in meters.
pub const height: F32 = 1.5

const rise_per_tick: F32 = 0.0035

// A tusk stops rising when its root is this far under the top of the gravel.
const footing: F32 = 0.25

// `depth` is how many meters its root is under the top of the soil, so it sinks as the ground does.
pub data Tusk { place: Place, depth: F32, curls_left: Bool, is_found: Bool = false }

// They lie beside the wedges, each deeper than the last. An ordinary summer reaches the first.
pub fn buried(seed: u32) -> List<Tusk> {
  wedges = geology.wedges(seed)
  List.filled_by(4, k => {
    wedge = wedges[[3, 0, 4, 2][k]]
    curls_left = random(Int(seed) * 7 + k) < 0.5
    beside = wedge.middle + (wedge.half_width + 2.5) * (if curls_left { -1 } else { 1 })
    Tusk {
      place: beside.to_int_clamped(0, column_count - 1),
      depth: 1.7 + F32(k) * 0.5,
      curls_left,
    }
  })
}

pub fn Tusk.root_y(self, road: Road) -> F32 {
  meters(road.sag_mm(@place) + road.covers[@place].built_mm()) + @depth
}

// Runs one tick, and returns true if the tusk has just been found.
pub fn Tusk.heave(edit self, road: Road) -> Bool {
  under_gravel = @root_y(road) - meters(road.sag_mm(@place))
  grip = road.depth_at(@place, @root_y(road) - height * 0.6)
  if under_gravel > footing and road.ground.columns[@place].layers[grip].is_thawed() {
    @depth -= rise_per_tick
  }

  if @is_found or under_gravel > height - 0.4 { return false }
  @is_found = true
  true
}
