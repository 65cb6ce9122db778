// Draws shapes that are given in the playground's meters.
import browser
import math { tau }
import vectors { vec3 }
import ../physics/frame { Vector }
import ./camera { Lens }

pub data Brush { pen: CanvasRenderingContext2D, lens: Lens }

// A color that can be lit more or less brightly.
pub data Paint { hue: F64, saturation: F64, lightness: F64 }

// The sun is behind the viewer's left shoulder.
const toward_sun = vec3(-0.2, 0.88, 0.43)

pub fn Paint.lit(self, brightness: F64) -> Text {
  "hsl({@hue} {@saturation}% {(@lightness * brightness).round()}%)"
}

// The color of a surface that faces this way.
pub fn Paint.facing(self, normal: Vector) -> Text { @lit(0.86 + 0.26 * normal.dot(toward_sun)) }

pub fn shadow_of(point: Vector) -> Vector { point - toward_sun * (point.y / toward_sun.y) }

// Adds a line through these points to the pen's path.
pub fn Brush.trace(self, points: [Vector]) {
  for i, point in points {
    pixel = @lens.project(point)
    if i == 0 { @pen.move_to(pixel.x, pixel.y) } else { @pen.line_to(pixel.x, pixel.y) }
  }
}

pub fn Brush.polygon(self, corners: [Vector], color: Str) {
  @pen.begin_path()
  @trace(corners)
  @pen.fill_style = color
  @pen.fill()
}

pub fn Brush.line(self, points: [Vector], width: F64, color: Str) {
  middle = points.get(points.size / 2) else return
  @pen.begin_path()
  @trace(points)
  @pen.line_cap = :round
  @pen.line_join = :round
  @pen.line_width = width * @lens.scale_at(middle)
  @pen.stroke_style = color
  @pen.stroke()
}

// A circle that faces the viewer.
pub fn Brush.disc(self, center: Vector, radius: F64, color: Str) {
  pixel = @lens.project(center)
  @pen.begin_path()
  @pen.arc(pixel.x, pixel.y, radius * @lens.scale_at(center), 0, tau)
  @pen.fill_style = color
  @pen.fill()
}

// A box, given by its middle and the three vectors from there to the middles of its faces.
pub fn Brush.box(self, center: Vector, halves: [Vector; 3], paint: Paint) {
  for axis in 0..3 {
    (u, v) = (halves[(axis + 1) % 3], halves[(axis + 2) % 3])
    for outward in [halves[axis], -halves[axis]] {
      face = center + outward
      if outward.dot(@lens.eye - face) <= 0.0 { continue }
      corners = [face + u + v, face + u - v, face - u - v, face - u + v, face + u + v]
      color = paint.facing(outward.normalize_or_zero())
      @polygon(corners, color)

      // Without an edge, the background would show through the seams between faces.
      @line(corners, 0.014, color)
    }
  }
}

// An upright box, given by two opposite corners.
pub fn Brush.block(self, low: Vector, high: Vector, paint: Paint) {
  half = (high - low) / 2.0
  @box(low + half, [vec3(half.x, 0.0, 0.0), vec3(0.0, half.y, 0.0), vec3(0.0, 0.0, half.z)], paint)
}

// Points round a circle or an ellipse, given by its middle and two radii.
pub fn ring(center: Vector, first: Vector, second: Vector, count: Int) -> List<Vector> {
  List.filled_by(count, i => {
    angle = tau * F64(i) / F64(count)
    center + first * angle.cos() + second * angle.sin()
  })
}
