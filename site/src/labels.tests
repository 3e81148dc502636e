import ./ground { Place }

// A window of 900 by 600 pixels. It shows the whole road at first, at 7.5 pixels to a column.
fn window(left: F32 = 0.0, zoom: F32 = 1.0) -> Viewport {
  size = vec2(36, 24) / zoom
  Viewport { view: Camera2d { top_left: vec2(left, -size.y / 2), size }, size: vec2(900, 600) }
}

fn labels_of(dips: [(Place, Int)], viewport: Viewport) -> List<DepthLabel> {
  var sags_mm = List.filled(120, 0)
  for (place, sag_mm) in dips { sags_mm[place] = sag_mm }
  depths(sags_mm, viewport)
}

fn shown(dips: [(Place, Int)], viewport: Viewport) -> List<Int> {
  labels_of(dips, viewport).map(label => label.hollow.place)
}

test "of two labels that would overlap the deeper shows, or else the left, until a zoom parts them" {
  expect shown([(10, 301), (14, 302)], window()) == [14]
  expect shown([(10, 302), (14, 301)], window()) == [10]
  expect shown([(10, 300), (14, 300)], window()) == [10]
  expect shown([(10, 301), (14, 302)], window(zoom: 2)) == [10, 14]
  expect shown([(10, 301), (17, 302)], window()) == [10, 17]
}

test "a label that's hidden, or out of view, hides no other" {
  expect shown([(10, 500), (15, 400), (20, 300)], window()) == [10, 20]
  expect shown([(29, 500), (31, 300)], window(left: 9, zoom: 2)) == [31]
}

test "labels stay whole in the window and apart, and the deepest hollow has one" (
  dips: List<(Place, u8)>,
) {
  deep = dips.map(((place, more)) => (place, 201 + Int(more) * 8))
  labels = labels_of(deep, window())
  for k, label in labels {
    at = label.frame.top_left
    expect 0 <= at.x <= 900 - 52 and 0 <= at.y <= 600 - 18
    for other in labels[..k] {
      apart = other.frame.top_left - at
      expect apart.x.abs() >= 51.99 or apart.y.abs() >= 17.99
    }
  }

  deepest = Map.of(deep, dip => dip).values().max()
  expect labels.map(label => label.hollow.sag_mm).max() == deepest
}
