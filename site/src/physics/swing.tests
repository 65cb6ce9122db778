import vectors { vec3 }
import extra/space { Quat }
import ./helpers { launched, run, wraps }
import ./referee { expect_lawful_step }

fn wraps_after(speed: F64) -> (Int, Int) {
  var swing = launched(speed)
  run(edit swing, 8.0)
  wraps(swing)
}

expect wraps_after(6.0) == (0, 0)
expect wraps_after(10.5) == (1, 1)
expect wraps_after(-10.5) == (-1, -1)
expect wraps_after(14.0) == (2, 2)

test "a swing that's left alone hangs still" {
  var swing = Swing {}
  run(edit swing, 5.0)
  expect (swing.seat.position - Seat {}.position).length() < 1e-6
}

// The seat hangs 1.95 m from the bolts, so a swing there and back takes 2π√(1.95 / 9.8) = 2.80 s.
test "a gentle swing keeps a pendulum's time" {
  var swing = launched(0.5)
  run(edit swing, 2.77)
  expect swing.seat.position.z > 0.0
  run(edit swing, 0.06)
  expect swing.seat.position.z < 0.0
}

test "a weak throw goes slack and crashes back" {
  var swing = launched(8.2)
  run(edit swing, 1.1)
  expect swing.slack(:left) > 0.2 and swing.slack(:right) > 0.2
  expect run(edit swing, 2.0).jerk > 4.0
  expect wraps(swing) == (0, 0)
}

// Three quarters of a turn is 27 cm of chain, and it then leaves the bar 5.7 cm higher up.
test "after a wrap the seat comes to rest higher" {
  var swing = launched(10.5)
  run(edit swing, 120.0)
  expect (swing.seat.position.y - Seat {}.position.y).is_near(0.327, 0.005)
}

// Above the bar a chain lies on a quarter of a turn, or on one and a quarter, and the yoke is 15
// cm.
test "a wrapped swing reaches further over the bar if the wrap is coming off" {
  var swing = launched(10.5)
  run(edit swing, 8.0)
  expect swing.reach_over_bar(-1).is_near(1.8 - 0.09 + 0.15, 1e-9)
  expect swing.reach_over_bar(1).is_near(1.8 - 0.45 + 0.15, 1e-9)
}

test "twisted chains lift the seat, and spin it one way and then the other" {
  var swing = Swing {}
  swing.seat.set_spin(frame.upward * -18.0)
  run(edit swing, 4.0)
  expect swing.chains.twist.turns == 5
  expect swing.seat.position.y - Seat {}.position.y > 0.35
  run(edit swing, 7.0)
  expect swing.chains.twist.turns == -3
  run(edit swing, 120.0)
  expect swing.chains.lengths(:left).hanging == chains.chain_length
  expect (swing.seat.position.y - Seat {}.position.y).abs() < 0.001
}

// A blow in any direction, up to the fastest that the seat can go, and then a wait.
data Blow { velocity: (i8, i8, i8), spin: (i8, i8, i8), wait: u8 }

fn strike(edit swing: Swing, blow: Blow) {
  swing.seat.velocity = limited(to_vector(blow.velocity) / 8.0, top_speed)
  swing.seat.set_spin(to_vector(blow.spin) / 6.0)
}

fn to_vector(parts: (i8, i8, i8)) -> Vector { vec3(F64(parts.0), F64(parts.1), F64(parts.2)) }

fn energy(seat: Seat) -> F64 {
  motion = seat.velocity.length_squared() + seat.spin().dot(seat.angular_momentum)
  gravity * seat.position.y + motion / 2.0
}

fn expect_lawful(blows: [Blow]) {
  var swing = Swing {}
  for blow in blows {
    strike(edit swing, blow)
    given = energy(swing.seat)
    for _ in 0..Int(blow.wait) * 3 {
      before = copy swing
      _ = swing.step()
      expect_lawful_step(before, swing)
      expect energy(swing.seat) < given + 1.0
    }
  }
}

test "however it's struck, wraps are real, and chains don't stretch or add energy" (
  blows: [Blow; 6],
) {
  set_time_limit(120s)
  expect_lawful(blows)
}

test "a hook that darts past the end of the bar doesn't stretch its chain" {
  expect_lawful([
    Blow { velocity: (92, 0, 49), spin: (-38, -99, 0), wait: 94 },
    Blow { velocity: (82, 80, -12), spin: (0, 0, -60), wait: 42 },
  ])
}

test "a seat that darts close past the bar gains no energy from being spun" {
  expect_lawful([
    Blow { velocity: (-122, 39, -7), spin: (94, -87, 0), wait: 237 },
    Blow { velocity: (0, 0, 85), spin: (-66, 61, 0), wait: 103 },
    Blow { velocity: (-12, 55, 15), spin: (-28, 0, -9), wait: 84 },
    Blow { velocity: (98, 0, 0), spin: (0, -25, 0), wait: 3 },
  ])
}

test "however a seat is tipped and turning, its hooks' rubbing only slows it" (
  tip: (i8, i8, i8),
  spin: (i8, i8, i8),
) {
  var swing = Swing { seat: Seat { rotation: Quat.from_rotation_vector(to_vector(tip) / 40.0) } }
  swing.seat.set_spin(to_vector(spin) / 6.0)
  before = swing.seat.kinetic_energy()
  swing.slow_down(swing.rigging())
  expect swing.seat.kinetic_energy() <= before
}
