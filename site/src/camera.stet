// Which part of the world the window shows. The world is measured in meters, with x running along
// the road from its left end, and y running down from the level that the road was built at.
import shading { Camera2d, Vec2, vec2 }
import ./road { length_meters }

// The sky and the bedrock are worth seeing only this far.
const tallest_view: F32 = 25.0

// `aspect` is the window's width over its height.
pub type Camera { aspect: F32 = 1.6 }

pub fn Camera.new() -> Camera { Camera {} }

pub fn Camera.resize(edit self, aspect: F32) { @aspect = aspect }

// The place that's shown at a point of the window, which runs from (0, 0) to (1, 1).
pub fn Camera.place_at(self, point: Vec2) -> Vec2 { @view().top_left + point * @view().size }

pub fn Camera.view(self) -> Camera2d {
  width = min(length_meters, tallest_view * @aspect)
  size = vec2(width, width / @aspect)
  Camera2d { top_left: vec2(length_meters / 2, 0) - size / 2, size }
}
