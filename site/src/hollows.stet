// The hollows that are deep enough to spoil a ride.
import ./bus { worst_passable_sag_mm, worst_smooth_sag_mm }

// A run of neighboring columns, which is known by the deepest of them.
pub data Hollow { key place: Int, sag_mm: Int }

// Rounding up means that a hollow that's too deep never reads as 20 or 60 cm.
pub fn Hollow.centimeters(self) -> Int { @sag_mm.ceil_div(10) }

pub fn Hollow.stops_the_bus(self) -> Bool { @sag_mm > worst_passable_sag_mm }

// They come from left to right. Of columns that are equally deep, the leftmost stands for its run.
pub fn find(sags_mm: [Int]) -> List<Hollow> {
  var found = List<Hollow>(), deepest: Hollow? = none
  for place, sag_mm in sags_mm {
    if sag_mm <= worst_smooth_sag_mm {
      if deepest.take() is some(hollow) { found.push(hollow) }
    } else if sag_mm > (deepest?.sag_mm else 0) {
      deepest = Hollow { place, sag_mm }
    }
  }

  if deepest is some(hollow) { found.push(hollow) }
  found
}
