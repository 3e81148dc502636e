// The road crew, who work where the player points.
import shading { Vec2, vec2 }
import ./road { Road, middle_of }
import ./spray { Spray }
import ./tools { Stroke, Tool }
import ./works { Refusal }

// How long the page goes on saying why the crew couldn't work.
const refusal_seconds: F32 = 3.0

pub type Crew {
  pub readonly pointer: Vec2? = none,
  pub readonly stroke: Stroke? = none,
  pub readonly refusal: Refusal? = none,
  refusal_age: F32 = 0.0,
  has_done_any: Bool = false,
}

pub fn Crew.new() -> Crew { Crew {} }

pub fn Crew.point(edit self, at: Vec2?) { @pointer = at }

pub fn Crew.start(edit self, tool: Tool, road: Road) {
  at = @pointer else return
  (@stroke, @refusal, @has_done_any) = (Stroke(tool, at, road), none, false)
}

pub fn Crew.stop(edit self) { @stroke = none }

pub fn Crew.work(edit self, seconds: F32, edit road: Road, edit funds: Size, edit spray: Spray) {
  @refusal_age += seconds
  if @refusal_age > refusal_seconds { @refusal = none }

  at = @pointer else return
  if edit @stroke is some(stroke) {
    progress = stroke.extend(at, seconds, edit road, edit funds)
    if not progress.changed.is_empty() { (@has_done_any, @refusal) = (true, none) }

    // A stroke that has finished its job isn't worth a complaint.
    if progress.refusal == :no_money or (progress.refusal is not none and not @has_done_any) {
      (@refusal, @refusal_age) = (progress.refusal, 0)
    }

    for place in progress.changed {
      throw_up(edit spray, stroke.tool, vec2(middle_of(place), road.y_at(middle_of(place))))
    }
  }
}

// Shows a tool at work on the road at `at`.
fn throw_up(edit spray: Spray, tool: Tool, at: Vec2) {
  match tool {
    :gravel => spray.throw(:gravel, at - vec2(0, 1.8), vec2(0, 3), 0.3)
    :insulation => for _ in 0..3 { spray.throw(:foam, at, vec2(0, -3), 0.45) }
    :pipe => for _ in 0..24 { spray.throw(:gravel, at, vec2(0, -4.5), 0.6) }
    :plow => for _ in 0..4 { spray.throw(:snow, at, vec2(2, -6), 0.8) }
  }
}
