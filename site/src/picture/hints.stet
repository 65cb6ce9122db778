// Marks on the canvas that show where to catch the seat, and what the hand is doing with it.
import browser
import math { tau }
import vectors { vec2 }
import ../physics/frame { Vector }
import ../physics/hand { Hand }
import ../physics/seat { Seat }
import ./brush { Brush }
import ./camera { Pixel }

const chalk = "rgb(255 255 255 / 0.9)"
const ink = "#2c2a38"

// `phase` counts the ring's pulses.
pub fn draw_invitation(brush: Brush, seat: Seat, phase: F64) {
  (center, scale) = (brush.lens.project(seat.position), brush.lens.scale_at(seat.position))
  draw_circle(brush, center, scale * (0.42 + 0.03 * (phase * tau).sin()))
  draw_label(brush, "Grab the seat", center + vec2(0.0, scale * 0.45))
}

// A circle to stir round, with an arrowhead for each way that it can go.
pub fn draw_stirring_guide(brush: Brush, seat: Seat) {
  center = brush.lens.project(seat.position)
  radius = brush.lens.scale_at(seat.position) * 0.42
  draw_circle(brush, center, radius)
  brush.pen.fill_style = chalk
  for side in [-1.0, 1.0] {
    x = center.x + side * radius
    brush.pen.begin_path()
    brush.pen.move_to(x - 7.0, center.y - 6.0)
    brush.pen.line_to(x + 7.0, center.y - 6.0)
    brush.pen.line_to(x, center.y + 8.0)
    brush.pen.fill()
  }
}

pub fn draw_hand(brush: Brush, seat: Seat, hand: Hand) {
  match hand {
    :carrying(_) => draw_grasp(brush, seat.position)
    :dragging(_, end) => draw_grasp(brush, end_of(seat, frame.sign_of(end)))
    :threading(_) => draw_grasp(brush, end_of(seat, 1.0))
    :winding(_) => for end in [-1.0, 1.0] { draw_grasp(brush, end_of(seat, end)) }
  }
}

fn end_of(seat: Seat, sign: F64) -> Vector { seat.point(frame.rightward * (sign * frame.half_gap)) }

fn draw_grasp(brush: Brush, point: Vector) {
  draw_circle(brush, brush.lens.project(point), brush.lens.scale_at(point) * 0.12)
}

fn draw_circle(brush: Brush, center: Pixel, radius: F64) {
  pen = brush.pen
  pen.begin_path()
  pen.arc(center.x, center.y, radius, 0, tau)
  pen.set_line_dash([5.0, 8.0])
  pen.line_width = 2.5
  pen.stroke_style = chalk
  pen.stroke()
  pen.set_line_dash(List<F64>())
}

fn draw_label(brush: Brush, text: Str, center: Pixel) {
  pen = brush.pen
  pen.font = "600 15px system-ui, sans-serif"
  width = pen.measure_text(text).width + 20.0
  pen.begin_path()
  pen.round_rect(center.x - width / 2.0, center.y - 14.0, width, 28.0, 14.0)
  pen.fill_style = ink
  pen.fill()
  pen.fill_style = "#fff8ea"
  pen.text_align = :center
  pen.text_baseline = :middle
  pen.fill_text(text, center.x, center.y + 1.0)
}
