// Draws the world, from far to near.
import browser
import gpu
import graphics { Frame }
import shading { Camera2d, Rgb, Vec2, black }
import ../tools { Tool }
import ../world { World }
import ./air
import ./coach
import ./cursor
import ./fossils
import ./pipes
import ./roadside
import ./scene { Scene }
import ./section
import ./sketch { Sketch }
import ./sky
import ./terrain { Strip }
import ./tundra
import ./wildlife

pub fn draw(
  canvas: HTMLCanvasElement,
  world: World,
  view: Camera2d,
  tool: Tool?,
  shows_heat: Bool,
) {
  frame = Frame.new(canvas)
  scene = Scene(world, view, frame.width, shows_heat)
  strips = terrain.strips(world.road)
  (gpu_strips, gpu_cells) = (gpu.Buffer.of(strips), gpu.Buffer.of(terrain.cells(world.road)))
  frame.render_to_screen(black, (edit pass) => {
    pass.camera = view
    pass.fill(pixel => backdrop(scene, pixel.position_2d(), gpu_strips.items()))
    background(scene, world, strips).draw(edit pass, scene)
    pass.fill_with_alpha(
      :alpha,
      pixel => section.color(scene, pixel.position_2d(), gpu_strips.items(), gpu_cells.items()),
    )
    foreground(scene, world, strips, tool).draw(edit pass, scene)
  })
}

fn backdrop(scene: Scene, at: Vec2, strips: [Strip]) -> Rgb {
  if at.y < sky.horizon_y { return sky.color(scene, at) }

  // The cut face will cover the rest.
  if at.y > terrain.strip_at(strips, at.x).road { return black }
  tundra.color(scene, at, strips)
}

fn background(scene: Scene, world: World, strips: [Strip]) -> Sketch {
  var sketch = Sketch(scene.light())
  wildlife.add_geese(edit sketch, scene)
  wildlife.add_herd(edit sketch, scene)
  roadside.add(edit sketch, scene, strips, world.seed)
  wildlife.add_ducks(edit sketch, scene, strips)
  sketch
}

fn foreground(scene: Scene, world: World, strips: [Strip], tool: Tool?) -> Sketch {
  var sketch = Sketch(scene.light())
  if world.bus is some(bus) { coach.add(edit sketch, scene, world.road, bus) }
  fossils.add_skeleton(edit sketch, scene, world.road, world.seed)
  for tusk in world.tusks { fossils.add_tusk(edit sketch, scene, world.road, tusk) }
  for pipe in world.road.pipes { pipes.add(edit sketch, scene, world.road, pipe) }
  air.add_spray(edit sketch, scene, world.spray)
  air.add_storm(edit sketch, scene, strips)
  if world.crew.pointer is some(at) and tool is some(in_hand) {
    cursor.add(edit sketch, world.road, strips, in_hand, at)
  }

  sketch
}
