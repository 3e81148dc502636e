// The bus, which tries the road once each summer. It drives from left to right.
import shading { Vec2, mix, smoothstep, vec2 }
import ./ground { Place, column_count }
import ./road { Road, length_meters, middle_of, place_at }
import ./spray { Spray }

// Each axle is this far from the middle of the bus.
pub const axle_offset: F32 = 1.6

// The bus starts and finishes this far beyond the ends of the road.
const out_of_sight: F32 = 3.5

const cruising_speed: F32 = 4.6
const crawling_speed: F32 = 2.6
const reversing_speed: F32 = -6.5

// The driver looks this far ahead of the front wheels.
const look_ahead: F32 = 1.2

pub const worst_smooth_sag_mm = 200
pub const worst_passable_sag_mm = 600

// How far the bus's weight can drop a column in a second, by squeezing meltwater out from under it.
const squeeze_mm_per_second: F32 = 300.0

pub table Ride | fares: Size {
  smooth       | 8_000
  bumpy        | 4_000
  turned_back  | 0
}

// `hollow` is the column that made the bus stop.
pub type Gear = driving | waiting(hollow: Place) | reversing

// A body on a damped spring.
pub data Spring { at: F32 = 0.0, speed: F32 = 0.0 }

fn Spring.follow(edit self, goal: F32, seconds: F32) {
  @speed += ((goal - @at) * 110 - @speed * 7) * seconds
  @at += @speed * seconds
}

// `rear` and `front` are the body's y over each axle.
pub type Bus {
  pub readonly x: F32 = -out_of_sight,
  pub readonly speed: F32 = cruising_speed,
  pub readonly gear: Gear = :driving,
  pub readonly rear: Spring = Spring {},
  pub readonly front: Spring = Spring {},
  worst_sag_mm: Size = 0,
}

pub fn Bus.new() -> Bus {
  claim result.x + axle_offset < 0 and result.gear == :driving and result.worst_sag_mm == 0

  Bus {}
}

// The claims spell out their measures, so that they don't share a slip with the constants above.
// There are no hollows beyond the ends of the road.
spec fn is_passable(road: Road, from: F32, to: F32) -> Bool {
  to < 0 or from >= 36 or every place in place_at(from)..=place_at(to) { road.sag_mm(place) <= 600 }
}

spec fn is_over(x: F32, place: Int) -> Bool { 0 <= x < 36 and place_at(x) == place }

spec fn drop_mm(road: Road, x: F32) -> Int {
  if 0 <= x < 36 { road.sag_mm(place_at(x)) } else { 0 }
}

// Returns how the trip went, once it's over. A step should be no more than a sixtieth of a second.
pub fn Bus.step(edit self, seconds: F32, edit road: Road) -> Ride? {
  spec rear_was = old @x - axle_offset
  spec front_was = old @x + axle_offset

  claim road.has_only_aged(old road) and road.date == old road.date

  // It never goes forward into a hollow that's deeper than 60 cm, nor through one, nor out of one.
  claim if @x > old @x { is_passable(old road, rear_was, @x + axle_offset) }

  // Only such a hollow makes the driver stop, and the wait lasts just until September.
  claim (@gear == :driving)
    == (old @gear != :reversing and is_passable(old road, rear_was, front_was + look_ahead))
  claim if @gear != :driving and old @gear != :reversing {
    (@gear is :waiting(_)) == (old road.date.month() is :june | :july | :august)
  }

  // As it stops, it takes the first such column from its rear wheels on, and then keeps to that.
  claim if @gear is :waiting(hollow) {
    if old @gear == :driving {
      hollow >= place_at(rear_was)
        and (old road).sag_mm(hollow) > 600
        and every place in place_at(rear_was)..hollow { (old road).sag_mm(place) <= 600 }
    } else {
      @gear == old @gear
    }
  }

  // It pays only once it has left the far end, and in full only if no wheel dropped over 20 cm.
  claim if result is some(:smooth | :bumpy) { @x >= length_meters + out_of_sight }
  claim if result == :turned_back { @gear == :reversing }
  claim if result is some(:smooth | :bumpy) { (result == :smooth) == (@worst_sag_mm <= 200) }
  claim @worst_sag_mm
    == max(old @worst_sag_mm, max(drop_mm(road, @x - axle_offset), drop_mm(road, @x + axle_offset)))

  // Its weight bears only on the columns that its wheels are over.
  claim every place in 0..column_count {
    is_over(@x - axle_offset, place)
      or is_over(@x + axle_offset, place)
      or road.sag_mm(place) == (old road).sag_mm(place)
  }

  @choose_gear(road)
  @speed = mix(@speed, @wanted_speed(road), seconds * 7)
  @roll_to(@x + @speed * seconds, road)
  @rear.follow(road.y_at(@x - axle_offset), seconds)
  @front.follow(road.y_at(@x + axle_offset), seconds)
  for wheel_x in @wheels() {
    place = place_under(wheel_x) else continue
    road.drain(place, (squeeze_mm_per_second * seconds).to_int_clamped(1, 100))
    @worst_sag_mm = max(@worst_sag_mm, road.sag_mm(place))
  }

  if @gear == :reversing and @x < -out_of_sight { return :turned_back }
  if @x >= length_meters + out_of_sight {
    return if @worst_sag_mm <= worst_smooth_sag_mm { :smooth } else { :bumpy }
  }

  none
}

// The wheels splash through water, and raise dust where it's dry.
pub fn Bus.kick_up(self, edit spray: Spray, road: Road) {
  if @speed.abs() < 1 { return }

  for x in @wheels() {
    place = place_under(x) else continue
    pond = road.covers[place].pond
    at = vec2(x, road.y_at(x) - pond - 0.25)
    if pond > 0.03 {
      for side in [F32(-0.5), 0.4, 1.2] { spray.throw(:water, at, vec2(@speed * side, -4), 0.6) }
    } else if x < @x {
      spray.throw(:dust, at - vec2(0.4, 0), vec2(-0.3, -0.5), 1.1)
    }
  }
}

// The road's surface at the hollow that it's waiting for.
pub fn Bus.waits_for(self, road: Road) -> Vec2? {
  :waiting(hollow) = @gear else return none
  vec2(middle_of(hollow), road.y_at(middle_of(hollow)))
}

// The columns that its wheels are on.
pub fn Bus.places(self) -> List<Place> { @wheels().filter_map(x => place_under(x)) }

fn Bus.wheels(self) -> [F32; 2] { [@x - axle_offset, @x + axle_offset] }

fn place_under(x: F32) -> Place? {
  if 0 <= x < length_meters { place_at(x) } else { none }
}

// The first column that's too deep, from the rear wheels to `x`.
fn Bus.hollow_up_to(self, x: F32, road: Road) -> Place? {
  if x < 0 or @x - axle_offset >= length_meters { return none }

  for place in place_at(@x - axle_offset)..=place_at(x) {
    if road.sag_mm(place) > worst_passable_sag_mm { return place }
  }

  none
}

// The driver waits at a hollow that's too deep, in case it's mended, and gives up in September.
fn Bus.choose_gear(edit self, road: Road) {
  if @gear == :reversing { return }

  hollow = @hollow_up_to(@x + axle_offset + look_ahead, road) else {
    @gear = :driving
    return
  }

  if road.date.month() is not :june | :july | :august {
    @gear = :reversing
  } else if @gear == :driving {
    @gear = :waiting(hollow)
  }
}

// The road can give way under the bus, or too near it for the brakes. Then it stops dead.
fn Bus.roll_to(edit self, x: F32, road: Road) {
  if x < @x or @hollow_up_to(x + axle_offset, road) is none { @x = x } else { @speed = 0 }
}

fn Bus.wanted_speed(self, road: Road) -> F32 {
  match @gear {
    :driving => {
      dip = max(road.y_at(@x + axle_offset + look_ahead), max(@front.at, @rear.at))
      mix(cruising_speed, crawling_speed, smoothstep(0.1, 0.4, dip))
    }
    :waiting(_) => 0
    :reversing => reversing_speed
  }
}
