// The running world. This steps it and draws it on each frame.
import browser
import gpu
import graphics
import ./camera { Camera }
import ./draw/picture
import ./world { World }

// A hidden tab gets no frames, and the world waits for it.
const longest_frame_ms = 100.0

var screen: HTMLCanvasElement? = none
pub var has_gpu: Bool? = none

pub fn show_on(canvas: HTMLCanvasElement) { @screen = canvas }

// A browser may take its GPU away, as after a long sleep, and then have none for a while.
task find_gpu {
  loop {
    @has_gpu = await gpu.start()
    if @has_gpu == true {
      await gpu.lost()
      @has_gpu = none
    }

    await sleep(2s)
  }
}

// The world keeps nothing on the GPU, so it outlasts the loss of one.
task play {
  run while @screen is some(canvas)

  var world = World(1), camera = Camera()
  var last_frame = await Window.next_frame()
  loop {
    now = await Window.next_frame()
    seconds = F32(min(now - last_frame, longest_frame_ms) / 1000.0)
    last_frame = now
    if @has_gpu != true { continue }

    graphics.resize_to_display(canvas, most_pixels: 2_500_000)
    camera.resize(F32(canvas.width) / F32(max(canvas.height, 1)))
    world.step(seconds)
    picture.draw(canvas, world, camera.view())
  }
}
