// Ways for a test to open the page, look at its picture, press it and read its words. Places are in
// the world's meters, unless they're called pixels.
import test_tabs { BrowserTab, TestColor, css, open_blank_tab, wait }
import widgets/shortcuts { Command }
import ./commands { Action }

const pixels_per_meter = 25.0

// A phone shows 12.5 m of the road. The others show all of it, across the window's middle. Fingers
// work on any of them, but a touch screen has larger buttons.
pub table Device | width: Int | height: Int | has_touch_screen: Bool {
  desktop        | 900        | 600         | false
  tablet         | 900        | 600         | true
  laptop         | 1366       | 768         | false
  phone          | 390        | 780         | true
}

// Opens the first road, with the world running.
pub fn open_page(device: Device = :desktop) -> BrowserTab {
  tab = open_blank_tab()
  if device.has_touch_screen { tab.add_touch_screen() }
  tab.add_gpu()
  tab.resize(device.width, device.height)
  tab.set_frame_rate(10)
  tab.set_gpu_drawing(false)
  tab.visit("/")
  wait(200ms)
  tab
}

pub fn open_paused(device: Device = :desktop) -> BrowserTab {
  tab = open_page(device)
  pause(tab)
  tab
}

// P does both of these, so each checks that it did what the test meant.
pub fn pause(tab: BrowserTab) {
  tab.press("p")
  expect tab.attribute("Pause", "aria-pressed") == "true"
}

pub fn resume(tab: BrowserTab) {
  tab.press("p")
  expect tab.attribute("Pause", "aria-pressed") == "false"
}

// Drawing is slow in a test, so it's only turned on for a look.
pub fn draw(tab: BrowserTab) {
  tab.set_gpu_drawing(true)
  wait(200ms)
  tab.set_gpu_drawing(false)
}

pub fn color_at(tab: BrowserTab, x: F64, y: F64) -> TestColor {
  spot = spot_at(x, y)
  tab.color_at(css("canvas"), spot.x, spot.y)
}

// The colors at evenly spaced points on a level line.
pub fn colors_along(tab: BrowserTab, from: F64, to: F64, y: F64, count: Int) -> List<TestColor> {
  List.filled_by(count, k => color_at(tab, from + (to - from) * F64(k) / F64(count), y))
}

// Where a phone shows ice 3.5 m down, as a # for each ten pixels. That changes if the view moves.
pub fn wedges_on_phone(tab: BrowserTab) -> Text {
  draw(tab)
  colors = List.filled_by(39, k => tab.color_at(css("canvas"), F64(k) * 10.0 + 5.0, 500.0))
  colors.map(color => if is_ice(color) { "#" } else { "." }).join("")
}

pub fn is_ice(color: TestColor) -> Bool { color.b > 190 and color.g > 160 and color.b > color.r }

pub fn is_frozen_soil(color: TestColor) -> Bool { color.r + 15 < color.b < 180 }

pub fn is_thawed_soil(color: TestColor) -> Bool {
  color.r > color.g > color.b and color.r > color.b * 2
}

pub fn is_water(color: TestColor) -> Bool { color.b > color.r + 60 and color.g > color.r + 40 }

pub fn is_gravel(color: TestColor) -> Bool { color.b < color.r < color.b + 40 and color.b > 80 }

// Somewhere to press, in pixels from the window's top left corner. A press goes to whatever is in
// front there, and if the spot `is_on_picture`, the test fails unless that's the canvas.
pub data Spot { x: F64, y: F64, is_on_picture: Bool = false }

pub fn pixel(x: F64, y: F64) -> Spot { Spot { x, y } }

pub fn picture_pixel(x: F64, y: F64) -> Spot { Spot { x, y, is_on_picture: true } }

// Where a desktop or a tablet shows that place, until its view is moved.
pub fn spot_at(x: F64, y: F64) -> Spot {
  picture_pixel(x * pixels_per_meter, 300.0 + y * pixels_per_meter)
}

// Where a laptop shows the ground 3 m down, this many meters along the road.
pub fn ground_at(meters: F64) -> Spot { pixel(meters * 1366.0 / 36.0, 498.0) }

pub fn center_of(tab: BrowserTab, target: Str) -> Spot {
  box = tab.bounding_box(target)
  pixel((box.x + box.width / 2.0).round(), (box.y + box.height / 2.0).round())
}

pub fn Spot.moved(self, right: F64, down: F64) -> Spot {
  Spot { ..self, x: @x + right, y: @y + down }
}

// A step has to name an element, and may not name one that's behind a dialog.
fn Spot.locate(self, tab: BrowserTab) -> (Text, F64, F64) {
  if @is_on_picture { return (css("canvas"), @x, @y) }

  front = css(if tab.count(css("dialog")) > 0 { "dialog" } else { "main" })
  box = tab.bounding_box(front)
  (front, @x - box.x, @y - box.y)
}

pub type Hand = mouse | finger | second_finger

pub fn Hand.move_to(self, tab: BrowserTab, spot: Spot) {
  (target, x, y) = spot.locate(tab)
  match self {
    :mouse => tab.point_at(target, x, y)
    :finger | :second_finger => tab.finger_move(target, x, y, finger: Int(self))
  }
}

pub fn Hand.put_down(self, tab: BrowserTab, spot: Spot) {
  (target, x, y) = spot.locate(tab)
  match self {
    :mouse => {
      tab.point_at(target, x, y)
      tab.pointer_down()
    }
    :finger | :second_finger => tab.finger_down(target, x, y, finger: Int(self))
  }
}

pub fn Hand.lift(self, tab: BrowserTab) {
  match self {
    :mouse => tab.pointer_up()
    :finger | :second_finger => tab.finger_up(finger: Int(self))
  }
}

// No time passes after this one, so that the next press can follow at once.
pub fn Hand.click(self, tab: BrowserTab, spot: Spot, held_for: Duration = 0s) {
  @put_down(tab, spot)
  wait(held_for)
  @lift(tab)
}

// Presses at one spot, moves to another after a delay, and is held there. Then it lets go, and the
// world has a frame.
pub fn Hand.drag(
  self,
  tab: BrowserTab,
  from: Spot,
  to: Spot,
  delay: Duration = 0s,
  held_for: Duration = 100ms,
) {
  @put_down(tab, from)
  wait(delay)
  @move_to(tab, to)
  wait(held_for)
  @lift(tab)
  wait(100ms)
}

// Uses the tool in hand on one spot, and gives the world a frame.
pub fn Hand.work_at(self, tab: BrowserTab, spot: Spot, held_for: Duration = 100ms) {
  @drag(tab, spot, spot, held_for: held_for)
}

// Chooses a tool by its button, and clicks 3 m underground, `x` meters along the road.
pub fn build(tab: BrowserTab, tool: Str, x: F64) {
  tab.click(tool)
  Hand.mouse.work_at(tab, spot_at(x, 3.0))
}

// What a test calls a command's key.
pub fn key_of(command: Command<Action>) -> Text { command.keys.replace("plus", "+") }

// `tab.press` won't do for every command, since the page hears no + from it.
pub fn press_command(tab: BrowserTab, command: Command<Action>) {
  tab.key_down(key_of(command))
  tab.key_up(key_of(command))
}

pub fn press_times(tab: BrowserTab, key: Str, count: Int) {
  tab.key_down(key)
  for _ in 1..count { tab.key_repeat(key) }
  tab.key_up(key)
  wait(100ms)
}

pub fn reading(tab: BrowserTab, selector: Str) -> Text { tab.texts(css(selector)).join(" | ") }

// The first sum of money in a text.
pub fn first_dollars(text: Str) -> Int {
  (_, some(after)) = text.cut('$') else panic("there's no money in \"{text}\"")
  after.cut(' ').0.replace(",", "").replace(".", "").to_int() else panic("can't read \"{text}\"")
}

// The funds on the dashboard. After 300 ms, a finger's wait is over and the world has had a frame.
pub fn funds(tab: BrowserTab, after: Duration = 0s) -> Int {
  if after > 0s { wait(after) }
  shown = reading(tab, ".funds dd")
  amount = first_dollars(shown)
  expect shown == "${amount.with_commas()}"
  amount
}

// The dashboard's date, which is written as "Year 2 | June".
pub fn date(tab: BrowserTab) -> Text { reading(tab, ".date dt, .date dd") }

// The rows of the books, which must be open.
pub fn book_rows(tab: BrowserTab) -> List<Text> { tab.texts(css(".books tbody tr")) }

// Waits up to 30 seconds for the dashboard to have that date.
pub fn wait_for_date(tab: BrowserTab, wanted: Str) {
  for _ in 0..150 {
    if date(tab) == wanted { return }
    wait(200ms)
  }

  panic("it never got to {wanted}")
}

// Whether it's within 2%, since the moment of a press and the rate of frames move a price a little.
pub fn is_about(amount: Int, expected: Int) -> Bool { (amount - expected).abs() * 50 <= expected }
