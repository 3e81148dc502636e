// Everything that stands on the ground or lies in it is sketched from lines, planks and glows. The
// CPU lists them, and one shader draws them all.
import gpu
import graphics { RenderPass }
import shading { Quad, Rgb, Rgba, Vec2, direction, mix, saturate, smoothstep, vec2, white }
import ./scene { Scene }

// A bar from `from` to `to`, whose half-width changes evenly along it. `corner` is the radius of
// its corners, and `blur` how far its edge fades inward. The color is premultiplied.
data Shape {
  from: Vec2,
  to: Vec2,
  from_radius: F32,
  to_radius: F32,
  corner: F32,
  blur: F32,
  color: Rgba,
}

// Shapes are given in the sketch's own frame, which `stand_at` moves. `light` and `opacity` apply
// to the shapes that follow.
pub type Sketch {
  shapes: List<Shape> = [],
  origin: Vec2 = Vec2.zero(),
  axis: Vec2 = vec2(1, 0),
  flip: F32 = 1.0,
  pub light: Rgb = white,
  pub opacity: F32 = 1.0,
}

pub fn Sketch.new(light: Rgb) -> Sketch { Sketch { light } }

// `lean` is clockwise, in radians. A negative `scale` also mirrors left and right.
pub fn Sketch.stand_at(edit self, origin: Vec2, lean: F32 = 0.0, scale: F32 = 1.0) {
  (@origin, @axis, @flip) = (origin, direction(lean) * scale.abs(), if scale < 0 { -1 } else { 1 })
}

// A line with round ends, which tapers if it's given an `end_radius`.
pub fn Sketch.line(
  edit self,
  from: Vec2,
  to: Vec2,
  radius: F32,
  color: Rgb,
  end_radius: F32? = none,
) {
  to_radius = end_radius else radius
  along = heading(from, to)
  @add(Shape {
    from: from - along * radius,
    to: to + along * to_radius,
    from_radius: radius,
    to_radius,
    corner: max(radius, to_radius),
    blur: 0,
    color: @lit(color),
  })
}

pub fn Sketch.disc(edit self, center: Vec2, radius: F32, color: Rgb) {
  @line(center, center, radius, color)
}

pub fn Sketch.box(
  edit self,
  left: F32,
  top: F32,
  right: F32,
  bottom: F32,
  color: Rgb,
  corner: F32 = 0.0,
) {
  (middle, radius) = ((top + bottom) / 2, (bottom - top) / 2)
  @add(Shape {
    from: vec2(left, middle),
    to: vec2(right, middle),
    from_radius: radius,
    to_radius: radius,
    corner,
    blur: 0,
    color: @lit(color),
  })
}

pub fn Sketch.triangle(edit self, base: Vec2, tip: Vec2, half_width: F32, color: Rgb) {
  @add(Shape {
    from: base,
    to: tip,
    from_radius: half_width,
    to_radius: 0,
    corner: 0,
    blur: 0,
    color: @lit(color),
  })
}

// A soft light, which adds to what's behind it.
pub fn Sketch.glow(edit self, center: Vec2, radius: F32, color: Rgb) {
  @add(Shape {
    from: center - vec2(radius, 0),
    to: center + vec2(radius, 0),
    from_radius: radius,
    to_radius: radius,
    corner: radius,
    blur: radius,
    color: (color * @opacity).with_alpha(0),
  })
}

fn Sketch.lit(self, color: Rgb) -> Rgba { (color * @light).opaque() * @opacity }

fn Sketch.place(self, point: Vec2) -> Vec2 {
  @origin + vec2(point.x * @flip, point.y).rotate(@axis)
}

fn Sketch.add(edit self, shape: Shape) {
  scale = @axis.length()
  @shapes.push(Shape {
    from: @place(shape.from),
    to: @place(shape.to),
    from_radius: shape.from_radius * scale,
    to_radius: shape.to_radius * scale,
    corner: shape.corner * scale,
    blur: shape.blur * scale,
    color: shape.color,
  })
}

pub fn Sketch.draw(self, edit pass: RenderPass, scene: Scene) {
  pass.draw_quads(
    gpu.Buffer.of(@shapes),
    :premultiplied,
    shape => shape.quad(scene.pixel),
    (pixel, shape) => shape.color * shape.coverage(pixel.position_2d(), scene),
  )
}

fn heading(from: Vec2, to: Vec2) -> Vec2 { (to - from).normalize() else vec2(1, 0) }

fn Shape.quad(self, margin: F32) -> Quad {
  along = heading(@from, @to)
  Quad {
    center: @from.mix(@to, 0.5),
    across: (@to - @from) / 2 + along * margin,
    down: along.perpendicular() * (max(@from_radius, @to_radius) + margin),
  }
}

fn Shape.coverage(self, at: Vec2, scene: Scene) -> F32 {
  (along, length) = (heading(@from, @to), max((@to - @from).length(), 0.0001))
  distance = (at - @from).dot(along)
  radius = mix(@from_radius, @to_radius, saturate(distance / length))
  corner = min(@corner, radius)

  // This is how far the point is past the ends and the sides of the bar, less its corners.
  past = vec2((distance - length / 2).abs() - length / 2, (at - @from).cross(along).abs() - radius)
    + corner
  inside = corner - past.max(Vec2.zero()).length() - min(max(past.x, past.y), 0.0)
  if @blur > 0 { smoothstep(0, @blur, inside).powi(2) } else { scene.coverage(inside) }
}
