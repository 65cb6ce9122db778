import ../physics/swing { Swing, launched }

// The angle that a chain's links go through round the bar, in turns.
fn turns_round_bar(points: [Vector]) -> F64 {
  var total = 0.0
  for i in 1..points.size {
    (from, to) = (frame.from_axis(points[i - 1]), frame.from_axis(points[i]))
    total += from.cross(to).x.atan2(from.dot(to))
  }

  total / tau
}

test "the chain that's drawn goes round the bar as often as the count says" {
  (speed, wraps) = each((5.0, 0), (8.2, 0), (10.5, 1), (-10.5, -1), (14.0, 2))
  var playground = Playground(swing: launched(speed))
  playground.advance(30.0)
  for side in Side.all {
    expect playground.swing.chains.winding(side).turns == wraps
    expect turns_round_bar(joints(playground, side)).is_near(F64(wraps), 0.05)
  }
}

test "a chain is drawn at its own length while it's thrown, slack and wrapped" {
  var playground = Playground(swing: launched(each(8.2, 10.0, 14.0)))
  for _ in 0..200 {
    playground.advance(0.02)
    expect length_of(path(playground, :left)).is_near(1.8, 0.15)
    expect joints(playground, :left).size == link_count + 1
  }
}

test "twisted chains are drawn going round each other as often as the seat has turned" {
  direction = each(1.0, -1.0)
  var swing = Swing {}
  swing.seat.set_spin(frame.upward * (-18.0 * direction))
  var playground = Playground(swing: swing)
  playground.advance(3.9)
  (left, right) = (hanging_part(playground, :left), hanging_part(playground, :right))
  var total = 0.0
  for i in 1..left.size {
    (from, to) = ((right[i - 1] - left[i - 1]).xz(), (right[i] - left[i]).xz())
    total += from.cross(to).atan2(from.dot(to))
  }

  expect (total / tau).is_near(5.0 * direction, 0.1)
  expect length_of(left).is_near(1.8, 0.1)
}
