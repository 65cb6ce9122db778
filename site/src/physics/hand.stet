// What a hand can do to the seat. It only ever pushes and turns it, so the chains and the bar have
// the last word on where the seat goes.
import math { tau }
import ../rules/chains { Side, to_meters }
import ./frame { Vector, across, limited, radians, rightward, upward }
import ./swing { Swing, gravity, is_unmoved, step_seconds, top_speed }

const stiffness = 700.0
const damping = 48.0
const strength = 200.0

// How quickly the wrist brings the seat to the spin that it wants, and the fastest that it winds.
const wrist_rate = 30.0
const fastest_winding = 15.0

pub type Hand =
  // Holds the seat square, and takes it toward a goal.
  | carrying(goal: Vector)
  // Holds the seat by one end, so that it goes crooked.
  | dragging(goal: Vector, end: Side)
  // Holds the right end up, and takes its hook toward a goal.
  | threading(goal: Vector)
  // Steadies the seat under the bar, and twists it toward this angle.
  | winding(angle: F64)

pub fn Hand.act(self, edit swing: Swing) {
  claim is_unmoved(old swing, swing)

  match self {
    :carrying(goal) => carry(edit swing, goal, rightward)
    :dragging(goal, end) => {
      // The end that's held leads the way, and the other trails behind.
      lead = across(frame.from_axis(goal), upward) * (frame.sign_of(end) * 1.5)
      carry(edit swing, goal, (rightward + lead).normalize_or_zero())
    }
    :threading(goal) =>
      carry(edit swing, goal + swing.seat.position - swing.seat.hook(:right), upward)
    :winding(angle) => wind(edit swing, angle)
  }
}

// Pulls the seat toward a goal, lines its length up with a direction, and turns its top to the bar.
fn carry(edit swing: Swing, goal: Vector, direction: Vector) {
  spring = (goal - swing.seat.position) * stiffness - swing.seat.velocity * damping
  swing.seat.velocity += (limited(spring, strength) + upward * gravity) * step_seconds

  rotation = swing.seat.rotation
  inward = -frame.from_axis(swing.seat.position).normalize_or_zero()
  error = rotation.rotate(rightward).cross(direction) + rotation.rotate(upward).cross(inward)
  turn_toward(edit swing, swing.orbit_spin(swing.rigging()) + error * 12.0)
}

fn turn_toward(edit swing: Swing, wanted: Vector) {
  swing.seat.set_spin(swing.seat.spin().mix(wanted, wrist_rate * step_seconds))
}

fn wind(edit swing: Swing, angle: F64) {
  rigging = swing.rigging()
  drift = across((rigging.top - swing.seat.position) * 40.0 - swing.seat.velocity * 12.0, upward)
  swing.seat.velocity += drift * step_seconds

  behind = within_twist_limit(swing, angle) - radians(swing.chains.twist.angle())
  speed = (behind * 10.0).clamp(-fastest_winding, fastest_winding)
  turn_toward(edit swing, rigging.spine * speed)
}

// Whether a hand that's winding to this angle has got there, and stopped.
pub fn is_wound_to(swing: Swing, angle: F64) -> Bool {
  radians(swing.chains.twist.angle()).is_near(angle, 0.1) and swing.twist_speed().abs() < 0.3
}

// The chains can be twisted only until the braid would fill them, which is ten turns at most.
pub fn within_twist_limit(swing: Swing, angle: F64) -> F64 {
  wrapped = max(swing.chains.lengths(:left).wrapped, swing.chains.lengths(:right).wrapped)
  most = max(to_meters(chains.chain_length - wrapped) - 0.35, 0.0) / 0.145 * tau
  angle.clamp(-most, most)
}

// Lets go of the seat at this velocity. An arm follows the arc of taut chains, so most of a throw
// that's aimed outward is turned along the arc, and not wasted against them.
pub fn throw(edit swing: Swing, velocity: Vector) {
  claim is_unmoved(old swing, swing)

  rigging = swing.rigging()
  is_taut = swing.least_slack() < 0.05
  along_arc = across(velocity, rigging.spine)
  is_outward = is_taut and velocity.dot(rigging.spine) > 0.0
  aimed = if is_outward { limited(along_arc * 1.6, velocity.length()) } else { velocity }
  swing.seat.velocity = limited(aimed, top_speed)
  swing.seat.set_spin(swing.orbit_spin(rigging) + rigging.spine * swing.twist_speed())
}
