import vectors { vec3 }
import ./helpers { carry_round, hold, run, wraps }

test "the seat goes where it's carried, in all three dimensions" {
  var swing = Swing {}
  goal = vec3(0.4, 1.6, -0.7)
  hold(edit swing, :carrying(goal), 1.0)
  expect (swing.seat.position - goal).length() < 0.01
}

test "no hand can pull the seat further than its chains reach" {
  var swing = Swing {}
  hold(edit swing, :carrying(vec3(0.0, -50.0, 0.0)), 1.0)
  expect swing.seat.position.y.is_near(Swing {}.seat.position.y, 0.002)
}

test "a seat that's dragged by one end goes crooked" {
  end = each(Side.left, Side.right)
  var swing = Swing {}
  hold(edit swing, :dragging(frame.around_bar(0.0, 0.6, 2.1), end), 1.0)
  expect F64(swing.chains.twist.angle()) * frame.sign_of(end) < -20_000.0
}

test "carrying the seat over the bar wraps both chains, and carrying it back frees them" {
  var swing = Swing {}
  for _ in 0..2 { carry_round(edit swing, 1.0, 0.0) }
  expect wraps(swing) == (2, 2)
  for _ in 0..2 { carry_round(edit swing, -1.0, 0.0) }
  expect wraps(swing) == (0, 0)
  run(edit swing, 120.0)
  expect swing.seat.position.y.is_near(Swing {}.seat.position.y, 0.001)
}

test "near the free end only the left chain wraps, and the seat then hangs lopsided" {
  var swing = Swing {}
  carry_round(edit swing, 1.0, 0.3)
  expect wraps(swing) == (1, 0)
  run(edit swing, 120.0)
  expect swing.seat.hook(:left).y - swing.seat.hook(:right).y > 0.3
}

// The right hook passes 85 cm from the bar, and beyond its end both times. Its chain has to go 8 cm
// sideways in the first 35, so the seat has to be 19 cm to the right.
test "a hook that's beyond the free end still wraps its chain, unless that leans clear" {
  (x, counts) = each((0.16, (1, 1)), (0.23, (1, 0)))
  var swing = Swing {}
  carry_round(edit swing, 1.0, x, radius: 1.0)
  expect wraps(swing) == counts
}

test "pushing the seat straight at the bar doesn't get it through" {
  var swing = Swing {}
  hold(edit swing, :carrying(vec3(0.0, 4.0, 0.0)), 2.0)
  expect swing.seat.position.y < frame.bar_height and wraps(swing) == (0, 0)
}

test "the chains can be wound by ten turns and no more" {
  var swing = Swing {}
  hold(edit swing, :winding(-1000.0), 8.0)
  expect swing.chains.twist.turns == -10
  expect swing.chains.centimeters(:left).twisted is 66..=67
}

// The first half turn is free, and the other three take 7 cm each.
test "a lopsided swing's twist is counted, and its length comes back" {
  var swing = Swing {}
  carry_round(edit swing, 1.0, 0.3)
  expect wraps(swing) == (1, 0)
  hold(edit swing, :winding(each(-3.5, 3.5) * tau), 4.0)
  expect Side.all.all(side => swing.chains.centimeters(side).twisted == 21)
  hold(edit swing, :winding(0.0), 4.0)
  expect swing.chains.twist.turns == 0 and swing.chains.centimeters(:right).hanging == 180
}

test "a throw straight outward goes nowhere, and one that's half outward keeps its speed" {
  var swing = Swing {}
  throw(edit swing, upward * -10.0)
  expect swing.seat.velocity.length() < 1e-6
  throw(edit swing, vec3(0.0, -6.0, -8.0))
  expect (swing.seat.velocity - frame.forward * 10.0).length() < 1e-6
}

test "wherever a hand hauls it, wraps are real and chains don't stretch" (
  goals: [(i8, u8, i8); 10],
) {
  set_time_limit(120s)
  var swing = Swing {}
  for (x, y, z) in goals {
    goal = vec3(F64(x) / 100.0, F64(y) / 60.0, F64(z) / 60.0)
    hand: Hand = match Int(y) % 4 {
      0 => :dragging(goal, :right)
      1 => :winding(F64(x))
      else => :carrying(goal)
    }

    hold(edit swing, hand, 0.35)
  }
}
