data Gesture { from: (u8, u8), to: (u8, u8), scale: u8 }

fn point(bytes: (u8, u8)) -> Vec2 { vec2(F32(bytes.0), F32(bytes.1)) / 255 }

test "a zoom keeps the place under the pointer" {
  var camera = Camera()
  camera.drag(vec2(0.25, 0.5), vec2(0.25, 0.5), 2.0)
  expect camera.view().size.x == 18.0 and camera.place_at(vec2(0.25, 0.5)) == vec2(9, 0)
}

test "the view never passes the ends of the road" (width: u8, gestures: List<Gesture>) {
  var camera = Camera()
  camera.resize((F32(width) + 10) / 64)
  for gesture in gestures {
    camera.drag(point(gesture.from), point(gesture.to), F32(gesture.scale) / 100)
    (top_left, bottom_right) = (camera.place_at(vec2(0, 0)), camera.place_at(vec2(1, 1)))
    expect -0.01 < top_left.x < bottom_right.x < 36.01
      and -12.51 < top_left.y < bottom_right.y < 12.51
  }
}

test "a narrow view follows the bus until the player takes over" {
  var camera = Camera()
  camera.resize(0.5)
  camera.follow(6.5, 10.0)
  expect camera.center.x.is_near(10.0, 0.01)

  camera.stop_following()
  camera.follow(25.0, 10.0)
  expect camera.center.x.is_near(10.0, 0.01)
}

const hollow = vec2(24, 0.7)

// Runs frames as the page does, ten to a second. A bus that waits has its rear wheels in the
// hollow.
fn Camera.run(edit self, waits_for: Vec2?, frames: Int) {
  for _ in 0..frames {
    @show_hollow(waits_for, 0.1)
    @follow(waits_for.map(spot => spot.x + 1.6), 0.1)
  }
}

fn Camera.is_on(self, place: Vec2) -> Bool { (@place_at(vec2(0.5, 0.5)) - place).length() < 0.01 }

// How far inside the window's nearest edge a place is.
fn Camera.margin(self, place: Vec2) -> F32 {
  nearest = (place - @place_at(vec2(0, 0))).min(@place_at(vec2(1, 1)) - place)
  min(nearest.x, nearest.y)
}

fn touched_phone() -> Camera {
  Camera { aspect: 0.5, center: vec2(10, 0), follows_bus: false }
}

test "any view ends up showing any hollow, and one that's been moved stays if it already does" (
  width: u8,
  gestures: List<Gesture>,
  at: (u8, u8),
) {
  var camera = Camera()
  camera.resize((F32(width) + 10) / 64)
  for gesture in gestures {
    camera.drag(point(gesture.from), point(gesture.to), F32(gesture.scale) / 100)
  }

  spot = vec2(0.15, 0.6) + point(at) * vec2(35.7, 6)
  before = camera
  camera.run(spot, 20)
  size = before.view().size
  expect camera.view().size == size and camera.margin(spot) > -0.001

  if before.margin(spot) < -0.001 {
    expect camera.is_on(spot.max(vec2(0, -12.5) + size / 2).min(vec2(36, 12.5) - size / 2))
  } else if before.margin(spot) > 0.001 and not gestures.is_empty() {
    expect camera.view() == before.view()
  }
}

test "a glide makes no jump, even if the view was dragged away just before it would have ended" {
  var camera = touched_phone()
  camera.run(hollow, each(0, 9))
  camera.set_held(true)
  camera.drag(vec2(0, 0.5), vec2(1, 0.5), 1)
  camera.run(hollow, 1)
  camera.set_held(false)
  for _ in 0..20 {
    before = camera.center.x
    camera.run(hollow, 1)
    expect 0.0 <= camera.center.x - before < 3.0
  }
}

test "a glide that's held goes on once it's let go, but only if the bus is still waiting" {
  var camera = touched_phone()
  camera.run(hollow, each(0, 4))
  camera.set_held(true)
  camera.run(hollow, 30)
  camera.drag(vec2(0.5, 0.5), vec2(0.6, 0.5), 1)
  left_at = camera.center

  still_waits_for: Vec2? = if each(true, false) { hollow } else { none }
  camera.run(still_waits_for, 1)
  camera.set_held(false)
  camera.run(still_waits_for, 20)
  expect camera.is_on(if still_waits_for is none { left_at } else { vec2(24, 0) })
}

test "a player who looks away isn't pulled back until the bus next stops" {
  // The hollow is out of view as the bus stops, or in it.
  var camera = touched_phone()
  camera.center.x = each(10.0, 22.0)
  camera.run(hollow, 20)
  for _ in 0..2 { camera.drag(vec2(0, 0.5), vec2(1, 0.5), 1) }
  camera.run(hollow, 50)
  camera.run(none, 50)
  expect camera.is_on(vec2(6.25, 0))

  camera.run(hollow, 20)
  expect camera.is_on(vec2(24, 0))
}

test "a bus that drives on and stops again between two frames has its new hollow shown" {
  var camera = touched_phone()
  camera.run(vec2(16, 0.7), 20)
  camera.run(vec2(17, 0.7), 20)
  expect camera.is_on(vec2(17, 0))
}

test "a view that the player hasn't touched follows the bus again after a glide" {
  var camera = Camera { aspect: 0.5, center: vec2(10, 0) }
  camera.run(hollow, 50)
  expect camera.is_on(vec2(24, 0))

  camera.show_hollow(none, 0.1)
  camera.follow(6.5, 10.0)
  expect camera.is_on(vec2(10, 0))
}
