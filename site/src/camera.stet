// Which part of the world the window shows. The world is measured in meters, with x running along
// the road from its left end, and y running down from the level that the road was built at.
import shading { Camera2d, Vec2, exp, mix, smoothstep, vec2 }
import ./road { length_meters }

// The sky and the bedrock are worth seeing only this far from the road.
const half_height: F32 = 12.5
const most_zoom: F32 = 4.0

const glide_seconds: F32 = 1.0

// The view's way to a hollow. Once it has arrived, it's kept for as long as the bus waits.
data Glide { to: Vec2, seconds_left: F32 = glide_seconds }

// `aspect` is the window's width over its height. A narrow window can't show the whole road, so the
// camera follows the bus until the player takes over. `hollow_x` is where the hollow is that the
// bus is waiting for.
pub type Camera {
  aspect: F32 = 1.6,
  zoom: F32 = 1.0,
  center: Vec2 = vec2(length_meters / 2, 0),
  follows_bus: Bool = true,
  is_held: Bool = false,
  hollow_x: F32? = none,
  glide: Glide? = none,
}
  // While it's held, only the player moves it.
  claim every method except [drag, resize, keep_in_bounds] {
    if old @is_held { identical(@view(), old @view()) }
  }
  claim every method except [drag] { identical(@zoom, old @zoom) }

pub fn Camera.new() -> Camera { Camera {} }

pub fn Camera.view(self) -> Camera2d { Camera2d { top_left: @center - @size() / 2, size: @size() } }

fn Camera.size(self) -> Vec2 {
  width = min(length_meters, 2 * half_height * @aspect) / @zoom
  vec2(width, width / @aspect)
}

// The place that's shown at a point of the window, which runs from (0, 0) to (1, 1).
pub fn Camera.place_at(self, point: Vec2) -> Vec2 { @view().top_left + point * @size() }

pub fn Camera.resize(edit self, aspect: F32) {
  @aspect = aspect
  @keep_in_bounds()
}

// Zooms by `scale`, and brings what was shown at one point of the window to another.
pub fn Camera.drag(edit self, from: Vec2, to: Vec2, scale: F32) {
  held = @place_at(from)
  @zoom = (@zoom * scale).clamp(1, most_zoom)
  @center += held - @place_at(to)
  @stop_following()
  @keep_in_bounds()
}

pub fn Camera.stop_following(edit self) { @follows_bus = false }

pub fn Camera.set_held(edit self, is_held: Bool) {
  claim @is_held == is_held

  @is_held = is_held
}

pub fn Camera.follow(edit self, bus_x: F32?, seconds: F32) {
  if @is_held or not @follows_bus { return }

  // It looks a little ahead of the bus, and goes back to the middle once that has gone. But it
  // doesn't lose sight of a hollow that the bus waits for, or leave one that it has glided to.
  var goal = bus_x.map(x => x + 3.5) else length_meters / 2
  if @hollow_x is some(x) { goal = @glide?.to.x else min(goal, x + @size().x * 0.45) }
  @center.x = mix(goal, @center.x, exp(seconds * -2))
  @keep_in_bounds()
}

// Call this on each frame with the hollow that the bus is waiting for. If that's out of view as the
// bus stops, the view glides to it, once.
pub fn Camera.show_hollow(edit self, hollow: Vec2?, seconds: F32) {
  if hollow is some(spot) and spot.x != @hollow_x {
    @glide = if @shows(spot) { none } else { Glide { to: spot } }
  }

  @hollow_x = hollow?.x
  glide = @glide else return
  if glide.seconds_left == 0 {
    if hollow is none { @glide = none }
  } else if @is_held {
    // The player may drag the view far away, so the glide will need all of its time again.
    @glide = if hollow is none { none } else { Glide { to: glide.to } }
  } else {
    seconds_left = max(glide.seconds_left - seconds, 0)
    share_left = way_left(seconds_left) / way_left(glide.seconds_left)
    @center = @nearest_center(glide.to).mix(@center, share_left)
    @glide = Glide { ..glide, seconds_left }
  }
}

// A glide starts and ends gently.
fn way_left(seconds_left: F32) -> F32 { smoothstep(0, glide_seconds, seconds_left) }

fn Camera.shows(self, place: Vec2) -> Bool {
  (offset, reach) = (place - @center, @size() / 2)
  offset.x.abs() <= reach.x and offset.y.abs() <= reach.y
}

fn Camera.keep_in_bounds(edit self) { @center = @nearest_center(@center) }

fn Camera.nearest_center(self, place: Vec2) -> Vec2 {
  room = (vec2(length_meters / 2, half_height) - @size() / 2).max(Vec2.zero())
  middle = vec2(length_meters / 2, 0)
  place.max(middle - room).min(middle + room)
}
