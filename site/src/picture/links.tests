import vectors { vec3 }
import ../physics/helpers { hold, hung_with, launched }
import ../physics/swing { Swing, step_seconds }
import ../rules/winding { crossing }

// The angle that a chain's links go through round the bar, in turns.
fn turns_round_bar(points: [Vector]) -> F64 {
  var total = 0.0
  for i in 1..points.size {
    (from, to) = (frame.from_axis(points[i - 1]), frame.from_axis(points[i]))
    total += from.cross(to).x.atan2(from.dot(to))
  }

  total / tau
}

test "the chain that's drawn goes round the bar as often as the count says" {
  (speed, wraps) = each((5.0, 0), (8.2, 0), (10.5, 1), (-10.5, -1), (14.0, 2))
  var playground = Playground(swing: launched(speed))
  playground.advance(30.0)
  for side in Side.all {
    expect playground.swing.chains.winding(side).turns == wraps
    expect turns_round_bar(joints(playground, side)).is_near(F64(wraps), 0.05)
  }
}

// The playground eight seconds after a flick, with these speeds forward and to the right.
fn after_flick(left: Int, right: Int, speed: F64, drift: F64) -> Playground {
  var playground = Playground(swing: hung_with(left, right))
  playground.advance(1.0)
  playground.let_go(frame.forward * speed + frame.rightward * drift)
  playground.advance(8.0)
  playground
}

test "a slack chain isn't left hanging over the bar, with one turn more or less than its count" {
  playground = after_flick(4, 1, 12.0, 0.0)
  expect playground.swing.chains.right.turns == 1
  expect turns_round_bar(path(playground, :right)).is_near(1.0, 0.3)
}

test "after a flick at any counts, each untwisted chain is drawn with the turns that it has" {
  set_time_limit(120s)
  (speed, drift) = each((8.0, 3.0), (-12.0, 0.0), (16.0, -3.0))
  playground = after_flick(each(-4..=4), each(-4..=4), speed, drift)
  chains = playground.swing.chains
  for side in Side.all {
    turns = radians(chains.winding(side).angle()) / tau
    expect chains.twist.turns != 0 or turns_round_bar(path(playground, side)).is_near(turns, 0.01)
  }
}

test "a wrapped chain that's held up beyond the bar's end is drawn with the turns that it has" {
  (count, z) = (each(-1, 1, 2), each(-0.3, 0.3))
  var playground = Playground(swing: hung_with(count, count))
  for goal in [vec3(1.0, 2.0, z), vec3(1.0, 2.55, z), vec3(1.0, 2.55, -z)] {
    playground.hold(:carrying(goal))
    playground.advance(2.0)
    for side in Side.all {
      chain = playground.swing.chains.winding(side)
      expect chain.turns == count
      expect turns_round_bar(path(playground, side)).is_near(radians(chain.angle()) / tau, 0.01)
    }
  }
}

// How often a chain is drawn passing over the bar itself, and not over its axis beyond the end.
fn passes_over_bar(points: [Vector]) -> Int {
  var passes = 0
  for i in 1..points.size {
    if points[i].x <= frame.bar_end {
      passes += crossing(frame.place_of(points[i - 1]), frame.place_of(points[i]))
    }
  }

  passes
}

test "a slack chain that's held up beyond the end is drawn with all its loops still on the bar" {
  (count, z) = (each(-2, -1, 1, 2), each(-0.3, -0.03, 0.03, 0.3))
  var playground = Playground(swing: hung_with(count, count))
  for goal in [vec3(1.0, 2.0, z), vec3(1.0, 2.5, z)] {
    playground.hold(:carrying(goal))
    playground.advance(2.0)
  }

  chains = playground.swing.chains
  for side in Side.all {
    expect chains.winding(side).turns == count and passes_over_bar(path(playground, side)) == count
    expect chains.twist.turns != 0 or length_of(path(playground, side)).is_near(1.8, 0.05)
  }
}

test "a chain is drawn at its own length while it's thrown, slack and wrapped" {
  var playground = Playground(swing: launched(each(8.2, 10.0, 14.0)))
  for _ in 0..200 {
    playground.advance(0.02)
    expect length_of(path(playground, :left)).is_near(1.8, 0.15)
    expect joints(playground, :left).size == link_count + 1
  }
}

test "twisted chains are drawn going round each other as often as the seat has turned" {
  direction = each(1.0, -1.0)
  var swing = Swing {}
  swing.seat.set_spin(frame.upward * (-18.0 * direction))
  var playground = Playground(swing: swing)
  playground.advance(3.9)
  (left, right) = (hanging_part(playground, :left), hanging_part(playground, :right))
  var total = 0.0
  for i in 1..left.size {
    (from, to) = ((right[i - 1] - left[i - 1]).xz(), (right[i] - left[i]).xz())
    total += from.cross(to).atan2(from.dot(to))
  }

  expect (total / tau).is_near(5.0 * direction, 0.1)
  expect length_of(left).is_near(1.8, 0.1)
}

// How far beyond the bar's free end a chain is drawn, 35 cm out from the bar and without its sag.
fn clearance(swing: Swing, side: Side) -> F64 {
  taut = hanging_part(Playground(swing: swing), side)
  hook = taut[samples]
  (taut.first_where(point => frame.from_axis(point).length() >= 0.35) else hook).x - frame.bar_end
}

// The margin is for the thickness of the braid, and for one step's move.
test "a chain goes round uncounted only if it's drawn clear of the bar's end" (
  twist: i8,
  lean: u8,
  radius: u8,
  is_forward: Bool,
) {
  set_time_limit(120s)
  var swing = Swing {}
  hold(edit swing, :winding(F64(twist) / 3.0), 3.0)
  var playground = Playground(swing: swing)
  for step in 0..960 {
    angle = F64(if is_forward { step } else { -step }) * tau / 960.0
    goal = frame.around_bar(0.2 + F64(lean) / 250.0, angle, 0.4 + F64(radius) / 300.0)
    before = copy playground.swing
    playground.hold(:carrying(goal))
    playground.advance(step_seconds)
    for side in Side.all {
      (was, now) = (before.chains.winding(side), playground.swing.chains.winding(side))
      if crossing(was.place, now.place) != 0 and now.turns == was.turns {
        expect clearance(before, side) > -0.04
      }
    }
  }
}
