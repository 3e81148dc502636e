// Draws the world, from far to near.
import browser
import gpu
import graphics { Frame }
import shading { Camera2d, srgb }
import ../world { World }
import ./scene { Scene }
import ./section
import ./terrain

pub fn draw(canvas: HTMLCanvasElement, world: World, view: Camera2d) {
  frame = Frame.new(canvas)
  scene = Scene(world, view, frame.width)
  strips = gpu.Buffer.of(terrain.strips(world.road))
  cells = gpu.Buffer.of(terrain.cells(world.road))
  frame.render_to_screen(srgb(0x80b8e8), (edit pass) => {
    pass.camera = view
    pass.fill_with_alpha(
      :alpha,
      pixel => section.color(scene, pixel.position_2d(), strips.items(), cells.items()),
    )
  })
}
