// The running world. On each frame this passes it the player's requests, steps it and draws it.
import browser
import gpu
import graphics
import router
import shading { vec2 }
import ./camera { Camera }
import ./commands
import ./draw/picture
import ./input
import ./labels { Viewport }
import ./notices { announce }
import ./office
import ./requests { Request }
import ./status { Status }
import ./strokes
import ./world { World }

// A hidden tab gets no frames, and the world waits for it.
const longest_frame_seconds: F32 = 0.1

pub table Pace | speed: F32 {
  paused       | 0
  normal       | 1
  fast         | 4
}

var screen: HTMLCanvasElement? = none
var seed: u32 = 1
pub var has_gpu: Bool? = none
pub var status: Status? = none
pub var viewport: Viewport? = none
pub var pace = Pace.normal
pub var shows_heat = false
pub var shows_help = false
pub var shows_office = false
live is_behind_dialog = @shows_help or @shows_office or commands.ask_to_start_over.running

pub live can_undo =
  @status?.can_undo == true and not strokes.is_finger_waiting and not @is_behind_dialog

pub fn show_on(canvas: HTMLCanvasElement) { @screen = canvas }

pub fn toggle_pace(chosen: Pace) {
  @pace = if @pace == chosen { :normal } else { chosen }
}

pub fn toggle_heat() { @shows_heat = not @shows_heat }

pub fn show_help(is_shown: Bool) { @shows_help = is_shown }

pub fn show_office(is_shown: Bool) { @shows_office = is_shown }

// The status may be a frame behind, so it's for the world to say whether there's work to undo.
pub fn undo() {
  if not strokes.is_finger_waiting and not @is_behind_dialog { requests.send(:undo) }
}

pub fn start_over() {
  @pace = :normal
  @seed +%= 1
  office.reset()
}

// A browser may take its GPU away, as after a long sleep, and then have none for a while.
task find_gpu {
  loop {
    @has_gpu = await gpu.start()
    if @has_gpu == true {
      await gpu.lost()
      @has_gpu = none
    }

    await sleep(2s)
  }
}

// Nothing is saved, so a reload would lose what the player has built.
task guard_works {
  run while @status?.has_works == true

  await router.ask_before_leaving("Leave this road? It will be lost.")
}

// The world keeps nothing on the GPU, so it outlasts the loss of one.
task play {
  run while @screen is some(canvas)
  restart on @seed

  var world = World(@seed), camera = Camera()
  if @status is not none { forget_old_road(world) }

  var last_frame = await Window.next_frame()
  loop {
    now = await Window.next_frame()
    real_seconds = F32((now - last_frame) / 1000.0)
    seconds = min(real_seconds, longest_frame_seconds)
    last_frame = now

    has_picture = @has_gpu == true
    for request in requests.take_all(has_picture) { obey(request, edit world, edit camera) }
    if has_picture {
      if not @is_behind_dialog { pass_time(edit world, seconds) }
      move_view(canvas, world, edit camera, seconds, real_seconds)
      aim_again(edit world, camera)
      show_picture(canvas, world, camera)
    }

    // The page says nothing about the world until its first picture.
    if has_picture or @status is not none { report(edit world) }
  }
}

// What the page said about the old road goes at once, since the next picture may be a while coming.
fn forget_old_road(new_world: World) {
  notices.dismiss_all()
  @status = Status.of(new_world)
}

fn obey(request: Request, edit world: World, edit camera: Camera) {
  match request {
    :point(point) => world.point(point.map(seen => camera.place_at(seen)))
    :start_work(tool) => {
      camera.stop_following()
      world.start_work(tool)
    }
    :stop_work => world.stop_work()
    :drag_view(from, to, scale) => camera.drag(from, to, scale)
    :undo => world.undo()
    :fill_now(depth_cm) => world.fill_now(depth_cm)
  }
}

// The crew works at the same speed, whatever the pace.
fn pass_time(edit world: World, seconds: F32) {
  world.set_june_order(office.june_order)
  world.work(seconds)
  world.advance(seconds * @pace.speed)
}

// A glide goes by real time, so that slow frames don't make it late.
fn move_view(
  canvas: HTMLCanvasElement,
  world: World,
  edit camera: Camera,
  seconds: F32,
  real_seconds: F32,
) {
  graphics.resize_to_display(canvas, most_pixels: 2_500_000)
  camera.resize(F32(max(canvas.width, 1)) / F32(max(canvas.height, 1)))
  camera.set_held(input.is_any_down or world.crew.stroke is not none)
  camera.show_hollow(world.bus?.waits_for(world.road), real_seconds)
  camera.follow(world.bus?.x, seconds)
}

// The view may have moved under a resting pointer.
fn aim_again(edit world: World, camera: Camera) {
  if world.crew.pointer is not none and world.crew.stroke is none {
    world.point(camera.place_at(input.spot))
  }
}

fn show_picture(canvas: HTMLCanvasElement, world: World, camera: Camera) {
  size = vec2(F32(canvas.client_width), F32(canvas.client_height))
  @viewport = Viewport { view: camera.view(), size }
  picture.draw(canvas, world, camera.view(), input.tool, @shows_heat)
}

fn report(edit world: World) {
  for news in world.take_news() { announce(news) }
  @status = Status.of(world)
}
