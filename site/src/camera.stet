// Which part of the world the window shows. The world is measured in meters, with x running along
// the road from its left end, and y running down from the level that the road was built at.
import shading { Camera2d, Vec2, exp, mix, vec2 }
import ./road { length_meters }

// The sky and the bedrock are worth seeing only this far from the road.
const half_height: F32 = 12.5
const most_zoom: F32 = 4.0

// `aspect` is the window's width over its height. A narrow window can't show the whole road, so the
// camera follows the bus until the player takes over.
pub type Camera {
  aspect: F32 = 1.6,
  zoom: F32 = 1.0,
  center: Vec2 = vec2(length_meters / 2, 0),
  follows_bus: Bool = true,
  is_held: Bool = false,
}
  // While it's held, only the player moves it.
  claim every method except [drag, resize, keep_in_bounds] {
    if old @is_held { identical(@view(), old @view()) }
  }

pub fn Camera.new() -> Camera { Camera {} }

pub fn Camera.view(self) -> Camera2d { Camera2d { top_left: @center - @size() / 2, size: @size() } }

fn Camera.size(self) -> Vec2 {
  width = min(length_meters, 2 * half_height * @aspect) / @zoom
  vec2(width, width / @aspect)
}

// The place that's shown at a point of the window, which runs from (0, 0) to (1, 1).
pub fn Camera.place_at(self, point: Vec2) -> Vec2 { @view().top_left + point * @size() }

pub fn Camera.resize(edit self, aspect: F32) {
  @aspect = aspect
  @keep_in_bounds()
}

// Zooms by `scale`, and brings what was shown at one point of the window to another.
pub fn Camera.drag(edit self, from: Vec2, to: Vec2, scale: F32) {
  held = @place_at(from)
  @zoom = (@zoom * scale).clamp(1, most_zoom)
  @center += held - @place_at(to)
  @stop_following()
  @keep_in_bounds()
}

pub fn Camera.stop_following(edit self) { @follows_bus = false }

pub fn Camera.set_held(edit self, is_held: Bool) {
  claim @is_held == is_held

  @is_held = is_held
}

pub fn Camera.follow(edit self, bus_x: F32?, seconds: F32) {
  if @is_held or not @follows_bus { return }

  // It looks a little ahead of the bus, and goes back to the middle once that has gone.
  goal = bus_x.map(x => x + 3.5) else length_meters / 2
  @center.x = mix(goal, @center.x, exp(seconds * -2))
  @keep_in_bounds()
}

fn Camera.keep_in_bounds(edit self) {
  room = (vec2(length_meters / 2, half_height) - @size() / 2).max(Vec2.zero())
  middle = vec2(length_meters / 2, 0)
  @center = @center.max(middle - room).min(middle + room)
}
