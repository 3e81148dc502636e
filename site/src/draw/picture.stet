// Draws the world, from far to near.
import browser
import gpu
import graphics { Frame }
import shading { Camera2d, Rgb, Vec2, black }
import ../world { World }
import ./scene { Scene }
import ./section
import ./sky
import ./terrain { Strip }
import ./tundra

pub fn draw(canvas: HTMLCanvasElement, world: World, view: Camera2d) {
  frame = Frame.new(canvas)
  scene = Scene(world, view, frame.width)
  strips = gpu.Buffer.of(terrain.strips(world.road))
  cells = gpu.Buffer.of(terrain.cells(world.road))
  frame.render_to_screen(black, (edit pass) => {
    pass.camera = view
    pass.fill(pixel => backdrop(scene, pixel.position_2d(), strips.items()))
    pass.fill_with_alpha(
      :alpha,
      pixel => section.color(scene, pixel.position_2d(), strips.items(), cells.items()),
    )
  })
}

fn backdrop(scene: Scene, at: Vec2, strips: [Strip]) -> Rgb {
  if at.y < sky.horizon_y { return sky.color(scene, at) }

  // The cut face will cover the rest.
  if at.y > terrain.strip_at(strips, at.x).road { return black }
  tundra.color(scene, at, strips)
}
