// The moves behind the page's buttons. Each is done with the same hand that the pointer has, so a
// stunt can't do anything that a player couldn't.
import math { tau }
import vectors { vec3 }
import ./frame { Vector, forward, radians, rightward }
import ./hand { Hand, within_twist_limit }
import ./swing { Swing, gravity, step_seconds }

pub table Stunt | label: Str      | shortcut: Str {
  push          | "Push"          | "p"
  shove         | "Shove crooked" | "s"
  wind_up       | "Wind up"       | "w"
  toss          | "Weak throw"    | "t"
  hurl          | "Hurl"          | "h"
  hurl_crooked  | "Hurl crooked"  | "c"
  hurl_back     | "Hurl back"     | "b"
  unwind        | "Unwind"        | "u"
}

const wind_up_turns = 6.0
const drawing_back_seconds = 0.7

// A seat that's wedged against the bar may never get where it's being taken.
const patience_seconds = 25.0

// A stunt that's under way, and the twist that the chains had when it began.
pub type Performance { pub readonly stunt: Stunt, first_twist: F64, seconds: F64 = 0.0 }

pub fn Performance.new(stunt: Stunt, swing: Swing) -> Performance {
  Performance { stunt, first_twist: radians(swing.chains.twist.angle()) }
}

// Returns what the hand does for the next step, or none once the stunt is over.
pub fn Performance.step(edit self, edit swing: Swing) -> Hand? {
  @seconds += step_seconds
  if @seconds > patience_seconds { return none }
  match @stunt {
    :push => nudge(edit swing, forward * 1.8, 0.0)
    :shove => nudge(edit swing, forward * 1.6 + rightward * 1.7, 3.5)
    :wind_up => @wind_up(swing)
    :toss => @throw(edit swing, Throw { direction: 1.0, power: 3.4 })
    :hurl => @throw(edit swing, Throw { direction: 1.0, power: hurling_power(swing) })
    :hurl_crooked =>
      @throw(edit swing, Throw { direction: 1.0, power: hurling_power(swing), slant: 0.3 })
    :hurl_back => @throw(edit swing, Throw { direction: -1.0, power: hurling_power(swing) })
    :unwind => @unwind(swing)
  }
}

// A push goes whichever way the seat is already going, so that several of them add up.
fn nudge(edit swing: Swing, push: Vector, spin: F64) -> Hand? {
  direction = if swing.seat.velocity.dot(forward) < -0.1 { -1.0 } else { 1.0 }
  swing.seat.velocity += push * direction
  swing.seat.set_spin(swing.seat.spin() + frame.upward * spin)
  none
}

fn Performance.wind_up(self, swing: Swing) -> Hand? {
  turns = if @first_twist < -1.0 { -wind_up_turns } else { wind_up_turns }
  goal = within_twist_limit(swing, @first_twist + turns * tau)
  if is_wound_to(swing, goal) or @seconds > 6.0 { none } else { :winding(goal) }
}

fn is_wound_to(swing: Swing, angle: F64) -> Bool {
  radians(swing.chains.twist.angle()).is_near(angle, 0.1) and swing.twist_speed().abs() < 0.3
}

// A short chain goes round again more easily, so it gets less, and each hurl makes one wrap.
fn hurling_power(swing: Swing) -> F64 { 3.0 + 1.5 * swing.reach() }

// `power` is the speed squared over gravity and reach. With no drag, 2 would lift the seat level
// with the bar, and 5 would keep it taut over the top. `slant` is how far to the left it starts, as
// a share of its reach, and it passes the top as far to the right.
data Throw { direction: F64, power: F64, slant: F64 = 0.0 }

fn Performance.throw(self, edit swing: Swing, throw: Throw) -> Hand? {
  radius = swing.reach() + 0.1
  angle = -0.45 * throw.direction
  if @seconds < drawing_back_seconds {
    start = frame.around_bar(-throw.slant * radius, angle, radius)
    return :carrying(swing.seat.position + frame.limited(start - swing.seat.position, 0.35))
  }

  along_arc = vec3(0.0, angle.sin(), -angle.cos()) * throw.direction
  hand.throw(edit swing, along_arc * (throw.power * gravity * radius).sqrt())
  none
}

// A twisted seat that's tight against the bar is worked loose, by untwisting and carrying in turn.
fn Performance.unwind(self, swing: Swing) -> Hand? {
  is_wedged = swing.chains.twist.turns != 0 and swing.reach() < 0.45
  if is_wedged and @seconds.floor_mod(2.0) > 1.0 { :winding(0.0) } else { carry_back(swing) }
}

// Carries the seat back the way that it came, and then takes out the twist. The right chain is
// freed first, since it can then pass round the end of the bar while the left one is unwound.
fn carry_back(swing: Swing) -> Hand? {
  (left, right) = (swing.chains.left, swing.chains.right)
  wound = radians(if right.turns != 0 { right.angle() } else { left.angle() })
  if wound.abs() < 0.5 {
    return if is_wound_to(swing, 0.0) and is_at_rest(swing) { none } else { :winding(0.0) }
  }

  bearing = radians(frame.place_of(swing.seat.position).bearing()) - wound.clamp(-0.6, 0.6)
  if left.turns == right.turns or wound.abs() < 2.0 {
    return :carrying(frame.around_bar(0.0, bearing, (swing.reach() * 0.85).clamp(0.35, 1.2)))
  }

  :carrying(frame.around_bar(0.35, bearing, 0.55))
}

fn is_at_rest(swing: Swing) -> Bool {
  swing.seat.velocity.length() < 0.05 and swing.seat.position.xz().length() < 0.02
}
