// A ribbon that fades behind a fast seat, and shows the path that it took in depth.
import ../physics/frame { Vector, rightward }
import ../physics/seat { Seat, half_width }
import ./brush { Brush }

const lifetime = 0.4

// The ribbon shows once the seat's ends go faster than this, in meters a second.
const faintest_speed = 3.0

data Mark { left: Vector, right: Vector, strength: F64, age: F64 = 0.0 }

pub type Trail { marks: List<Mark> }

pub fn Trail.new() -> Trail { Trail { marks: [] } }

pub fn Trail.follow(edit self, seat: Seat, seconds: F64) {
  for edit mark in @marks { mark.age += seconds }
  @marks.retain(mark => mark.age < lifetime)
  speed = seat.velocity.length() + seat.spin().length() * half_width
  @marks.push(Mark {
    left: seat.point(rightward * -half_width),
    right: seat.point(rightward * half_width),
    strength: ((speed - faintest_speed) / 3.0).clamp(0.0, 1.0),
  })
}

pub fn Trail.draw(self, brush: Brush) {
  for i in 1..@marks.size {
    (from, to) = (@marks[i - 1], @marks[i])
    opacity = from.strength * (1.0 - from.age / lifetime)
    if opacity < 0.02 { continue }
    brush.polygon(
      [from.left, to.left, to.right, from.right],
      "rgb(255 255 255 / {(opacity * 0.3).to_fixed(2)})",
    )
    edge = "rgb(255 255 255 / {(opacity * 0.8).to_fixed(2)})"
    brush.line([from.left, to.left], 0.012, edge)
    brush.line([from.right, to.right], 0.012, edge)
  }
}
