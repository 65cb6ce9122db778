// The moves behind the page's buttons. Each is done with the same hand that the pointer has, so a
// stunt is held to the same chains and bar as a player. Unwind's are in unwind.stet.
import math { tau }
import vectors { vec3 }
import ../rules/chains { most_wraps }
import ./frame { Vector, forward, radians, rightward }
import ./hand { Hand, is_wound_to, within_twist_limit }
import ./swing { Swing, gravity, step_seconds }
import ./unwind

pub table Stunt | label: Str      | shortcut: Str {
  push          | "Push"          | "p"
  shove         | "Shove crooked" | "s"
  wind_up       | "Wind up"       | "w"
  toss          | "Weak throw"    | "t"
  hurl          | "Hurl"          | "h"
  hurl_crooked  | "Hurl crooked"  | "c"
  hurl_back     | "Hurl back"     | "b"
  unwind        | "Unwind"        | "u"
}

const wind_up_turns = 6.0
const drawing_back_seconds = 0.7

// A seat that can't be straightened in this time is thrown as it is, which usually frees it.
const longest_hold_seconds = 4.0

// A stunt that's under way, and the twist that the chains had when it began.
pub type Performance {
  pub readonly stunt: Stunt,
  first_twist: F64,
  pub readonly seconds: F64 = 0.0,
}
  claim @seconds >= 0.0

pub fn Performance.new(stunt: Stunt, swing: Swing) -> Performance {
  claim result.stunt == stunt and result.seconds == 0.0

  Performance { stunt, first_twist: radians(swing.chains.twist.angle()) }
}

// Returns what the hand does for the next step, or none once the stunt is over.
pub fn Performance.step(edit self, edit swing: Swing) -> Hand? {
  claim @stunt == old @stunt and @seconds == old @seconds + step_seconds

  // A throw button lets go only by throwing, and does that within four seconds.
  claim if is_throw(@stunt) { (result is none) == hand.throw called }
  claim if is_throw(@stunt) and @seconds >= 4.0 { result is none }

  // Unless it gives up, Unwind holds on until every wrap and twist is out.
  claim if @stunt == :unwind and result is none and @seconds <= 60.0 { swing.chains.is_unwound() }

  @seconds += step_seconds
  match @stunt {
    :push => nudge(edit swing, forward * 1.8, 0.0)
    :shove => nudge(edit swing, forward * 1.6 + rightward * 1.7, 3.5)
    :wind_up => @wind_up(swing)
    :toss => @throw(edit swing, Throw { direction: 1, is_weak: true })
    :hurl => @throw(edit swing, Throw { direction: 1 })
    :hurl_crooked => @throw(edit swing, Throw { direction: 1, slant: crooked_slant(swing) })
    :hurl_back => @throw(edit swing, Throw { direction: -1 })
    :unwind => unwind.next_hand(swing, @seconds)
  }
}

pub spec fn is_throw(stunt: Stunt) -> Bool { stunt is :toss | :hurl | :hurl_crooked | :hurl_back }

// A push goes whichever way the seat is already going, so that several of them add up.
fn nudge(edit swing: Swing, push: Vector, spin: F64) -> Hand? {
  direction = if swing.seat.velocity.dot(forward) < -0.1 { -1.0 } else { 1.0 }
  swing.seat.velocity += push * direction
  swing.seat.set_spin(swing.seat.spin() + frame.upward * spin)
  none
}

fn Performance.wind_up(self, swing: Swing) -> Hand? {
  turns = if @first_twist < -1.0 { -wind_up_turns } else { wind_up_turns }
  goal = within_twist_limit(swing, @first_twist + turns * tau)
  if is_wound_to(swing, goal) or @seconds > 6.0 { none } else { :winding(goal) }
}

// `direction` is 1 for forward and -1 for back. `slant` is how far to the left it starts, as a
// share of its reach, and it passes the top as far to the right.
data Throw { direction: Int, is_weak: Bool = false, slant: F64 = 0.0 }

// Only an unwrapped chain can go round the end of the bar. Once the left one is two wraps ahead,
// the right one is taken over too, so that the buttons never leave a swing that they can't throw.
fn crooked_slant(swing: Swing) -> F64 {
  if swing.chains.right.turns == 0 and swing.chains.left.turns < 2 { 0.38 } else { 0.0 }
}

fn Performance.throw(self, edit swing: Swing, throw: Throw) -> Hand? {
  direction = F64(throw.direction)
  angle = -0.45 * direction
  is_ready = @is_braided() or @is_ready_to_throw(swing) or @seconds >= longest_hold_seconds
  if @seconds < drawing_back_seconds or not is_ready {
    return @draw_back(swing, angle, throw.slant)
  }

  along_arc = vec3(0.0, angle.sin(), -angle.cos()) * direction
  hand.throw(edit swing, along_arc * (2.0 * gravity * throw.rise(swing)).sqrt())
  none
}

// Chains that were wound together on purpose are thrown as they are.
fn Performance.is_braided(self) -> Bool { @first_twist.abs() > 1.5 * tau }

// Squaring a seat that's turned this far could take it on to a full twist, and not back to none.
fn is_turned_round(swing: Swing) -> Bool { radians(swing.chains.twist.angle()).abs() > 2.0 }

// A throw's strength is only right for a seat that starts still and straight, below the bar.
fn Performance.is_ready_to_throw(self, swing: Swing) -> Bool {
  is_still = swing.seat.velocity.length() < 0.1 and swing.seat.spin().length() < 0.5

  // One that's balanced on end soon tips over, unless it's so near the bar that it has no room to.
  may_tip = swing.seat.rotation.rotate(rightward).x < 0.7 and @seconds < 1.5
  swing.chains.is_below_bar() and is_still and not may_tip and not is_turned_round(swing)
}

fn Performance.draw_back(self, swing: Swing, angle: F64, slant: F64) -> Hand {
  (position, rigging) = (swing.seat.position, swing.rigging())
  bearing = radians(frame.place_of(position).bearing())

  // A seat that takes this long has an end caught on the bar, so it's lifted off.
  if 2.0 < @seconds < 2.6 {
    return :carrying(frame.around_bar(position.x, 2.2 * bearing.sign(), 0.7))
  }

  // Untwisting doesn't hold the seat, so one that's flying high is brought down first.
  is_caught = rigging.spine.y < -0.7 or @seconds > 1.0
  if is_caught and is_turned_round(swing) and not @is_braided() { return :winding(0.0) }

  // The seat is taken round under the bar, and lined up with the coils, which creep along it.
  radius = swing.reach() + 0.1
  toward = angle.clamp(bearing - 1.0, bearing + 1.0)
  goal = frame.around_bar(rigging.top.x - slant * radius, toward, radius)
  :carrying(position + frame.limited(goal - position, 0.35))
}

// How high a throw would send the seat if it went straight up, in meters. It goes by the reach that
// the seat will have over the bar, which is more than it has now if a wrap is coming off. With no
// drag, 2.5 times that would just keep it taut. The figures were found by trial, and on a short
// swing a twentieth more sends a hurl round twice.
fn Throw.rise(self, swing: Swing) -> F64 {
  (left, right) = (swing.chains.left.turns, swing.chains.right.turns)
  reach = swing.reach_over_bar(@direction)

  // If one chain has run out, a full hurl could still flip the other over.
  has_run_out = max(left * @direction, right * @direction) >= most_wraps
  if @is_weak or has_run_out { return 1.87 * min(reach, swing.reach()) }

  // A lopsided seat swings out from its shorter chain, so it has further to climb.
  3.0 * reach + (if left.abs() == right.abs() { 0.0 } else { 0.75 })
}
