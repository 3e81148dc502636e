// What the ice age left in the ground: wedges of ice, and thinner lenses between them.
import shading { noise, random, saturate, smoothstep, vec2 }
import ./column { Column, Depth, layer_count }
import ./ground { Ground, Place, column_count }
import ./layer { IceMm, Layer, layer_mm, least_soil }

pub const wedge_count = 5

// Past summers have thawed the top layers, so those hold no ice.
const ice_free_layers = 3

// A wedge is measured in columns and layers.
pub data Wedge { middle: F32, top: F32, half_width: F32, length: F32, lean: F32 }

// The wedges keep clear of the road's two ends.
pub fn wedges(seed: u32) -> List<Wedge> {
  List.filled_by(wedge_count, k => {
    key = Int(seed) * 100 + k * 4
    Wedge {
      middle: 17 + F32(k) * 21.5 + (random(key) - 0.5) * 7,
      top: F32(ice_free_layers) + F32((k + seed) % 3) * 0.3,
      half_width: 4.2 + random(key + 1) * 2.3,
      length: 14 + random(key + 2) * 9,
      lean: (random(key + 3) - 0.5) * 0.2,
    }
  })
}

// How much of a layer the wedge fills, from 0.0 to 1.0.
fn Wedge.share_of(self, place: Place, depth: Depth) -> F32 {
  below_top = F32(depth) - @top
  taper = 1 - below_top / @length
  half_width = @half_width * taper * (0.55 + 0.45 * taper)
  off_middle = (F32(place) - @middle - @lean * below_top).abs()
  saturate((half_width - off_middle) * 0.6 + 0.5) * saturate(below_top + 1)
    * smoothstep(-0.1, 0.05, taper)
}

fn ice_at(seed: u32, all_wedges: [Wedge], place: Place, depth: Depth) -> IceMm {
  if depth < ice_free_layers { return 0 }

  lenses = noise(vec2(F32(place) * 0.09 + F32(seed % 1000), F32(depth) * 0.6))
  var share = smoothstep(0.4, 0.9, lenses) * 0.2
  for wedge in all_wedges { share = max(share, wedge.share_of(place, depth)) }
  (share * F32(layer_mm - least_soil)).to_int_clamped(0, layer_mm - least_soil)
}

// Level ground that's frozen through, at this many thousandths of a degree.
pub fn frozen_ground(seed: u32, temperature: Int) -> Ground {
  claim result.drained == 0
  claim every column in result.columns { column.height() == layer_count * layer_mm }

  all_wedges = wedges(seed)
  Ground(List.filled_by(column_count, place => {
    Column(List.filled_by(layer_count, depth => {
      Layer.frozen(ice_at(seed, all_wedges, place, depth), temperature)
    }))
  }))
}
