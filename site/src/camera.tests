data Gesture { from: (u8, u8), to: (u8, u8), scale: u8 }

fn point(bytes: (u8, u8)) -> Vec2 { vec2(F32(bytes.0), F32(bytes.1)) / 255 }

test "a zoom keeps the place under the pointer" {
  var camera = Camera()
  camera.drag(vec2(0.25, 0.5), vec2(0.25, 0.5), 2.0)
  expect camera.view().size.x == 18.0 and camera.place_at(vec2(0.25, 0.5)) == vec2(9, 0)
}

test "the view never passes the ends of the road" (width: u8, gestures: List<Gesture>) {
  var camera = Camera()
  camera.resize((F32(width) + 10) / 64)
  for gesture in gestures {
    camera.drag(point(gesture.from), point(gesture.to), F32(gesture.scale) / 100)
    (top_left, bottom_right) = (camera.place_at(vec2(0, 0)), camera.place_at(vec2(1, 1)))
    expect -0.01 < top_left.x < bottom_right.x < 36.01
      and -12.51 < top_left.y < bottom_right.y < 12.51
  }
}

test "a narrow view follows the bus until the player takes over" {
  var camera = Camera()
  camera.resize(0.5)
  camera.follow(6.5, 10.0)
  expect camera.center.x.is_near(10.0, 0.01)

  camera.stop_following()
  camera.follow(25.0, 10.0)
  expect camera.center.x.is_near(10.0, 0.01)
}
