// Where the words on the picture go. Sizes and spots here are in the page's pixels.
import shading { Camera2d, Vec2, vec2 }
import ./cover { meters }
import ./ground { Place }
import ./hollows { Hollow }
import ./road { middle_of }

const depth_size = vec2(52, 18)
const price_size = vec2(68, 18)

// A label stands this far off the thing that it's about.
const gap: F32 = 5.0

// The part of the world that the window shows, and the window's size.
pub data Viewport { view: Camera2d, size: Vec2 }

fn Viewport.spot_of(self, place: Vec2) -> Vec2 {
  offset = place - @view.top_left
  offset * (@size.x / @view.size.x)
}

fn Viewport.has(self, spot: Vec2) -> Bool { 0 <= spot.x <= @size.x and 0 <= spot.y <= @size.y }

pub data Frame { top_left: Vec2, size: Vec2 }

// A frame that would be cut off by the window's edge is moved in.
fn Viewport.frame(self, middle: Vec2, size: Vec2) -> Frame {
  Frame { top_left: (middle - size / 2).min(@size - size).max(Vec2.zero()), size }
}

fn Frame.overlaps(self, other: Frame) -> Bool {
  (start, end) =
    (@top_left.max(other.top_left), (@top_left + @size).min(other.top_left + other.size))
  start.x < end.x and start.y < end.y
}

pub data DepthLabel { hollow: Hollow, frame: Frame }

// A label hangs under its hollow, clear of the bus. The deepest hollows get their room first.
pub fn depths(sags_mm: [Int], viewport: Viewport) -> List<DepthLabel> {
  var shown = List<DepthLabel>()
  for hollow in hollows.find(sags_mm).sorted_by(hollow => -hollow.sag_mm) {
    surface = viewport.spot_of(vec2(middle_of(hollow.place), meters(hollow.sag_mm)))
    frame = viewport.frame(surface + vec2(0, gap + depth_size.y / 2), depth_size)
    if viewport.has(surface) and not shown.any(label => label.frame.overlaps(frame)) {
      shown.push(DepthLabel { hollow, frame })
    }
  }

  shown.sorted_by(label => label.hollow.place)
}

// Gravel's price stands over its marker. It stays in the window even when the road doesn't, since
// the tool still works.
pub fn price_frame(place: Place, viewport: Viewport) -> Frame {
  marker = viewport.spot_of(vec2(middle_of(place), 0))
  viewport.frame(marker - vec2(0, gap + price_size.y / 2), price_size)
}
