// Paints the bar, the chains and the seat.
import browser
import math { tau }
import vectors { vec3 }
import ../physics/frame { Vector, bar_end, bar_height, bar_radius, forward, tower_wall, upward }
import ../physics/playground { Playground }
import ../physics/seat { Seat, half_depth, half_thickness, half_width }
import ../rules/chains { Side }
import ./brush { Brush, Paint, ring, shadow_of }
import ./links

const bar_paint = Paint { hue: 214.0, saturation: 56.0, lightness: 44.0 }
const seat_paint = Paint { hue: 6.0, saturation: 76.0, lightness: 54.0 }
const outline = "#35304a"
const shade = "rgb(70 50 70 / 0.2)"
const wire = 0.013
const bar_start = vec3(tower_wall + 0.02, bar_height, 0.0)
const bar_tip = vec3(bar_end, bar_height, 0.0)

// The chains differ in color, so that the eye can follow each one through a twist.
fn color_of(side: Side) -> Str {
  if side == :left { "#ffc233" } else { "#f2f7fb" }
}

data Link { from: Vector, to: Vector, side: Side, is_face_on: Bool }
type Part = link(Link) | seat
data Piece { part: Part, center: Vector }

pub fn draw(brush: Brush, playground: Playground) {
  seat = playground.swing.seat
  var pieces: List<Piece> = [Piece { part: :seat, center: seat.position }]
  for side in Side.all {
    joints = links.joints(playground, side)
    brush.line(joints.map(shadow_of), 0.016, shade)
    for i in 1..joints.size {
      link = Link { from: joints[i - 1], to: joints[i], side, is_face_on: i % 2 == 0 }
      pieces.push(Piece { part: :link(link), center: link.from.mix(link.to, 0.5) })
    }
  }

  brush.line([bar_start, bar_tip].map(shadow_of), 0.035, shade)
  draw_seat_shadow(brush, seat)

  // The bar is too long to have one depth, so the pieces are parted by which side of it they're on.
  pieces.sort_by(piece => -brush.lens.depth(piece.center))
  toward_eye = frame.from_axis(brush.lens.eye)
  is_near = pieces.map(
    piece => frame.from_axis(piece.center).dot(toward_eye) > 0.0 or piece.center.x > bar_end
  )
  for i, piece in pieces {
    if not is_near[i] { draw_part(brush, piece.part, seat) }
  }

  draw_bar(brush)
  for i, piece in pieces {
    if is_near[i] { draw_part(brush, piece.part, seat) }
  }
}

fn draw_part(brush: Brush, part: Part, seat: Seat) {
  match part {
    :link(link) => draw_link(brush, link)
    :seat => draw_seat(brush, seat)
  }
}

fn draw_bar(brush: Brush) {
  brush.polygon(ring(bar_start, upward * 0.1, forward * 0.1, 20), bar_paint.lit(0.7))

  // Three strips of shading run along it, from its underside to the shine on top.
  rise = frame.from_axis(brush.lens.eye).cross(frame.rightward).normalize_or_zero() * bar_radius
  for (low, high, brightness) in [(-1.0, 1.0, 0.72), (-0.5, 1.0, 1.0), (0.2, 0.6, 1.4)] {
    corners = [
      bar_start + rise * low,
      bar_tip + rise * low,
      bar_tip + rise * high,
      bar_start + rise * high,
    ]
    brush.polygon(corners, bar_paint.lit(brightness))
  }

  brush.polygon(ring(bar_tip, upward * bar_radius, forward * bar_radius, 20), bar_paint.lit(1.25))
  brush.polygon(ring(bar_tip, upward * 0.032, forward * 0.032, 20), bar_paint.lit(0.45))
}

fn draw_link(brush: Brush, link: Link) {
  (from, to) = (brush.lens.project(link.from), brush.lens.project(link.to))
  (middle, line) = (from.mix(to, 0.5), to - from)
  scale = brush.lens.scale_at(link.from)
  half_length = line.length() / 2.0 + 0.007 * scale
  half_breadth = scale * (if link.is_face_on { 0.018 } else { 0.002 })
  brush.pen.begin_path()
  brush.pen.ellipse(middle.x, middle.y, half_length, half_breadth, line.y.atan2(line.x), 0, tau)
  stroke_wire(brush, scale, link.side)
}

fn stroke_wire(brush: Brush, scale: F64, side: Side) {
  pen = brush.pen
  pen.stroke_style = outline
  pen.line_width = wire * scale + 1.3
  pen.stroke()
  pen.stroke_style = color_of(side)
  pen.line_width = wire * scale
  pen.stroke()
}

fn draw_seat(brush: Brush, seat: Seat) {
  halves = [vec3(half_width, 0.0, 0.0), vec3(0.0, half_thickness, 0.0), vec3(0.0, 0.0, half_depth)]
  turned = [
    seat.rotation.rotate(halves[0]),
    seat.rotation.rotate(halves[1]),
    seat.rotation.rotate(halves[2]),
  ]
  shows_top = turned[1].dot(brush.lens.eye - seat.position) > 0.0
  if not shows_top { draw_yokes(brush, seat) }
  brush.box(seat.position, turned, seat_paint)
  if shows_top { draw_yokes(brush, seat) }
}

fn draw_yokes(brush: Brush, seat: Seat) {
  for side in Side.all {
    foot = vec3(frame.sign_of(side) * frame.half_gap, half_thickness, 0.0)
    spread = forward * (half_depth - 0.025)
    brush.pen.begin_path()
    brush.trace([seat.point(foot + spread), seat.hook(side), seat.point(foot - spread)])
    stroke_wire(brush, brush.lens.scale_at(seat.position) * 1.2, side)
  }
}

fn draw_seat_shadow(brush: Brush, seat: Seat) {
  corners = [(1.0, 1.0), (1.0, -1.0), (-1.0, -1.0), (-1.0, 1.0)]
  outline_points =
    corners.map(((x, z)) => shadow_of(seat.point(vec3(x * half_width, 0.0, z * half_depth))))
  brush.polygon(outline_points, "rgb(70 50 70 / 0.3)")
}
