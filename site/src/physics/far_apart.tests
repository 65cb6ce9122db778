// Play on chains whose counts are far apart, where there's hardly room to get round the bar's end.
import math { tau }
import ../rules/chains { Side }
import ./frame
import ./helpers { Session, kept_swing, wraps }
import ./playground { Playground }

// The hook that leads would make ten, so it has to wait on the bar for the other.
test "a seat that's nine wraps apart can be flicked over the bar, and is never ten apart" {
  (left, right, direction) = each((5, -4, -1), (4, -5, 1), (-5, 4, 1), (-4, 5, -1))
  var session = Session(Playground(swing: kept_swing(left, right)))
  session.playground.let_go(frame.forward * (each(5.0, 14.0) * F64(direction)))
  session.wait(2.0)
  expect wraps(session.playground.swing) == (left + direction, right + direction)
}

test "a seat that's nine wraps apart can be dragged over the bar by either end" {
  (left, right, direction) = each((5, -4, -1), (4, -5, 1), (-5, 4, 1), (-4, 5, -1))
  end = each(Side.left, Side.right)
  var session = Session(Playground(swing: kept_swing(left, right)))
  for step in 1..=180 {
    goal = frame.around_bar(-0.2, F64(step * direction) / 180.0 * tau, 0.5)
    session.playground.hold(:dragging(goal, end))
    session.wait(1.0 / 60.0)
  }

  expect wraps(session.playground.swing) == (left + direction, right + direction)
}
