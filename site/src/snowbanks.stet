// Where the wind leaves the snow. Willow thickets beside the road catch it, and so do hollows.
import shading { exp, noise, random, vec2 }
import ./geology
import ./ground { column_count }

// Thickets thrive on the damp ground over three of the wedges. Their places are in columns.
pub fn thickets(seed: u32) -> List<F32> {
  wedges = geology.wedges(seed)
  [0, 2, 3].map(k => {
    wedges[(k + seed) % geology.wedge_count].middle + (random(Int(seed) + k) - 0.5) * 6
  })
}

// How many times its share of the snow each column gets while the road is level.
pub fn drifts(seed: u32) -> List<F32> {
  places = thickets(seed)
  List.filled_by(column_count, place => {
    var drift = 1.3 + noise(vec2(F32(place) * 0.15, 1.5)) * 0.5
    for thicket in places {
      // A bank is steep on one side, and trails away on the other.
      along = F32(place) - thicket
      drift += 6 * exp(-(along / (if along < 0 { 5 } else { 8 })).powi(2))
    }

    drift
  })
}

// The extra share that blows into a hollow, when its floor is this many meters below level.
pub fn hollow_drift(depth: F32) -> F32 { max(depth, 0.0) * 5 }
