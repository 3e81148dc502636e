// The running world. On each frame this passes it the player's input, steps it and draws it.
import browser
import gpu
import graphics
import shading { Vec2, vec2 }
import ./camera { Camera }
import ./draw/picture
import ./notices { announce }
import ./status { Status }
import ./tools { Tool }
import ./world { World }

// A hidden tab gets no frames, and the world waits for it.
const longest_frame_ms = 100.0

// A point runs from (0, 0) to (1, 1) across the window.
type Input = point(Vec2?) | start_work(Tool) | stop_work | start_over

pub table Pace | speed: F32 {
  paused | 0
  normal | 1
  fast | 4
}

var inputs: List<Input> = []
var screen: HTMLCanvasElement? = none
pub var has_gpu: Bool? = none
pub var status: Status? = none
pub var tool = Tool.gravel
pub var pace = Pace.normal
pub var shows_heat = false
pub var shows_help = false

pub fn show_on(canvas: HTMLCanvasElement) { @screen = canvas }

pub fn choose(chosen: Tool) { @tool = chosen }

pub fn toggle_pace(chosen: Pace) { @pace = if @pace == chosen { :normal } else { chosen } }

pub fn toggle_heat() { @shows_heat = not @shows_heat }

pub fn show_help(is_shown: Bool) { @shows_help = is_shown }

pub fn start_over() {
  @pace = :normal
  send(:start_over)
}

pub fn move(event: PointerEvent) {
  send(:point(vec2(F32(event.x / max(event.width, 1.0)), F32(event.y / max(event.height, 1.0)))))
}

pub fn press(event: PointerEvent) {
  if event.button != 0 { return }
  move(event)
  send(:start_work(@tool))
}

pub fn lift(event: PointerEvent) {
  move(event)
  send(:stop_work)
}

pub fn leave() {
  send(:stop_work)
  send(:point(none))
}

// While there's no picture, there's nothing to point at.
fn send(input: Input) {
  if @has_gpu == true { @inputs.push(input) }
}

fn apply(input: Input, edit world: World, camera: Camera) {
  match input {
    :point(point) => world.point(point.map(seen => camera.place_at(seen)))
    :start_work(chosen) => world.start_work(chosen)
    :stop_work => world.stop_work()
    :start_over => world = World(world.seed +% 1)
  }
}

// A browser may take its GPU away, as after a long sleep, and then have none for a while.
task find_gpu {
  loop {
    @has_gpu = await gpu.start()
    if @has_gpu == true {
      await gpu.lost()
      @has_gpu = none
    }

    await sleep(2s)
  }
}

// The world keeps nothing on the GPU, so it outlasts the loss of one.
task play {
  run while @screen is some(canvas)

  var world = World(1), camera = Camera()
  var last_frame = await Window.next_frame()
  loop {
    now = await Window.next_frame()
    seconds = F32(min(now - last_frame, longest_frame_ms) / 1000.0)
    last_frame = now
    if @has_gpu != true { continue }

    graphics.resize_to_display(canvas, most_pixels: 2_500_000)
    camera.resize(F32(canvas.width) / F32(max(canvas.height, 1)))
    for input in replace(edit @inputs, []) { apply(input, edit world, camera) }
    world.work(seconds)
    if not @shows_help { world.advance(seconds * @pace.speed) }
    for news in world.take_news() { announce(news) }
    picture.draw(canvas, world, camera.view(), @tool, @shows_heat)
    @status = Status.of(world)
  }
}
