// The words and figures that several parts of the page share.
import ./bus { Ride }
import ./layer { layer_mm }

// Look is having no tool in hand, so it has no row in `Tool`, where the others have their labels.
pub const look_label = "Look"

pub fn dollars(amount: Int) -> Text {
  sign = if amount < 0 { "−" } else { "" }
  "{sign}${amount.abs().with_commas()}"
}

// The ground counts in millimeters of one column.
pub fn area(column_mm: Int) -> Text { "{(F64(column_mm * layer_mm) / 1_000_000).to_fixed(2)} m²" }

pub table ride_label(ride: Ride) -> Str {
  :smooth      => "Smooth"
  :bumpy       => "Bumpy"
  :turned_back => "Turned back"
}
