// The moves behind the page's buttons. Each is done with the same hand that the pointer has, so a
// stunt is held to the same chains and bar as a player.
import math { tau }
import vectors { vec3 }
import ../rules/chains { most_wraps }
import ./contacts
import ./frame { Vector, forward, radians, rightward }
import ./hand { Hand, within_twist_limit }
import ./seat { local_hook }
import ./swing { Swing, gravity, step_seconds }

pub table Stunt | label: Str      | shortcut: Str {
  push          | "Push"          | "p"
  shove         | "Shove crooked" | "s"
  wind_up       | "Wind up"       | "w"
  toss          | "Weak throw"    | "t"
  hurl          | "Hurl"          | "h"
  hurl_crooked  | "Hurl crooked"  | "c"
  hurl_back     | "Hurl back"     | "b"
  unwind        | "Unwind"        | "u"
}

const wind_up_turns = 6.0
const drawing_back_seconds = 0.7

// A seat that can't be straightened in this time is thrown as it is, which usually frees it.
const longest_hold_seconds = 4.0

// A seat that's wedged against the bar may never get where it's being taken.
const patience_seconds = 60.0

// Unwind's usual moves free almost any swing in this time, so one that takes longer is stuck.
const usual_seconds = 18.0

// A swing that's stuck or tight is worked at in rounds, each of which ends with a tug.
const round_seconds = 3.0
const lining_up_seconds = 1.3
const tugging_seconds = 0.7

// A stunt that's under way, and the twist that the chains had when it began.
pub type Performance {
  pub readonly stunt: Stunt,
  first_twist: F64,
  pub readonly seconds: F64 = 0.0,
}
  claim @seconds >= 0.0

pub fn Performance.new(stunt: Stunt, swing: Swing) -> Performance {
  claim result.stunt == stunt and result.seconds == 0.0

  Performance { stunt, first_twist: radians(swing.chains.twist.angle()) }
}

// Returns what the hand does for the next step, or none once the stunt is over.
pub fn Performance.step(edit self, edit swing: Swing) -> Hand? {
  claim @stunt == old @stunt and @seconds == old @seconds + step_seconds

  // A throw button lets go only by throwing, and does that within four seconds.
  claim if is_throw(@stunt) { (result is none) == hand.throw called }
  claim if is_throw(@stunt) and @seconds >= 4.0 { result is none }

  // Unless it gives up, Unwind holds on until every wrap and twist is out.
  claim if @stunt == :unwind and result is none and @seconds <= 60.0 { swing.chains.is_unwound() }

  @seconds += step_seconds
  match @stunt {
    :push => nudge(edit swing, forward * 1.8, 0.0)
    :shove => nudge(edit swing, forward * 1.6 + rightward * 1.7, 3.5)
    :wind_up => @wind_up(swing)
    :toss => @throw(edit swing, Throw { direction: 1, is_weak: true })
    :hurl => @throw(edit swing, Throw { direction: 1 })
    :hurl_crooked => @throw(edit swing, Throw { direction: 1, slant: crooked_slant(swing) })
    :hurl_back => @throw(edit swing, Throw { direction: -1 })
    :unwind => @unwind(swing)
  }
}

pub spec fn is_throw(stunt: Stunt) -> Bool { stunt is :toss | :hurl | :hurl_crooked | :hurl_back }

// A push goes whichever way the seat is already going, so that several of them add up.
fn nudge(edit swing: Swing, push: Vector, spin: F64) -> Hand? {
  direction = if swing.seat.velocity.dot(forward) < -0.1 { -1.0 } else { 1.0 }
  swing.seat.velocity += push * direction
  swing.seat.set_spin(swing.seat.spin() + frame.upward * spin)
  none
}

fn Performance.wind_up(self, swing: Swing) -> Hand? {
  turns = if @first_twist < -1.0 { -wind_up_turns } else { wind_up_turns }
  goal = within_twist_limit(swing, @first_twist + turns * tau)
  if is_wound_to(swing, goal) or @seconds > 6.0 { none } else { :winding(goal) }
}

fn is_wound_to(swing: Swing, angle: F64) -> Bool {
  radians(swing.chains.twist.angle()).is_near(angle, 0.1) and swing.twist_speed().abs() < 0.3
}

// `direction` is 1 for forward and -1 for back. `slant` is how far to the left it starts, as a
// share of its reach, and it passes the top as far to the right.
data Throw { direction: Int, is_weak: Bool = false, slant: F64 = 0.0 }

// Only an unwrapped chain can go round the end of the bar. Once the left one is two wraps ahead,
// the right one is taken over too, so that the buttons never leave a swing that they can't throw.
fn crooked_slant(swing: Swing) -> F64 {
  if swing.chains.right.turns == 0 and swing.chains.left.turns < 2 { 0.38 } else { 0.0 }
}

fn Performance.throw(self, edit swing: Swing, throw: Throw) -> Hand? {
  direction = F64(throw.direction)
  angle = -0.45 * direction
  is_ready = @is_braided() or @is_ready_to_throw(swing) or @seconds >= longest_hold_seconds
  if @seconds < drawing_back_seconds or not is_ready {
    return @draw_back(swing, angle, throw.slant)
  }

  along_arc = vec3(0.0, angle.sin(), -angle.cos()) * direction
  hand.throw(edit swing, along_arc * (2.0 * gravity * throw.rise(swing)).sqrt())
  none
}

// Chains that were wound together on purpose are thrown as they are.
fn Performance.is_braided(self) -> Bool { @first_twist.abs() > 1.5 * tau }

// Squaring a seat that's turned this far could take it on to a full twist, and not back to none.
fn is_turned_round(swing: Swing) -> Bool { radians(swing.chains.twist.angle()).abs() > 2.0 }

// A throw's strength is only right for a seat that starts still and straight, below the bar.
fn Performance.is_ready_to_throw(self, swing: Swing) -> Bool {
  is_down = swing.chains.left.place.above < 0 and swing.chains.right.place.above < 0
  is_still = swing.seat.velocity.length() < 0.1 and swing.seat.spin().length() < 0.5

  // One that's balanced on end soon tips over, unless it's so near the bar that it has no room to.
  may_tip = swing.seat.rotation.rotate(rightward).x < 0.7 and @seconds < 1.5
  is_down and is_still and not may_tip and not is_turned_round(swing)
}

fn Performance.draw_back(self, swing: Swing, angle: F64, slant: F64) -> Hand {
  (position, rigging) = (swing.seat.position, swing.rigging())
  bearing = radians(frame.place_of(position).bearing())

  // A seat that takes this long has an end caught on the bar, so it's lifted off.
  if 2.0 < @seconds < 2.6 {
    return :carrying(frame.around_bar(position.x, 2.2 * bearing.sign(), 0.7))
  }

  // Untwisting doesn't hold the seat, so one that's flying high is brought down first.
  is_caught = rigging.spine.y < -0.7 or @seconds > 1.0
  if is_caught and is_turned_round(swing) and not @is_braided() { return :winding(0.0) }

  // The seat is taken round under the bar, and lined up with the coils, which creep along it.
  radius = swing.reach() + 0.1
  toward = angle.clamp(bearing - 1.0, bearing + 1.0)
  goal = frame.around_bar(rigging.top.x - slant * radius, toward, radius)
  :carrying(position + frame.limited(goal - position, 0.35))
}

// How high a throw would send the seat if it went straight up, in meters. It goes by the reach that
// the seat will have over the bar, which is more than it has now if a wrap is coming off. With no
// drag, 2.5 times that would just keep it taut. The figures were found by trial, and on a short
// swing a twentieth more sends a hurl round twice.
fn Throw.rise(self, swing: Swing) -> F64 {
  (left, right) = (swing.chains.left.turns, swing.chains.right.turns)
  reach = swing.reach_over_bar(@direction)

  // If one chain has run out, a full hurl could still flip the other over.
  has_run_out = max(left * @direction, right * @direction) >= most_wraps
  if @is_weak or has_run_out { return 1.87 * min(reach, swing.reach()) }

  // A lopsided seat swings out from its shorter chain, so it has further to climb.
  3.0 * reach + (if left.abs() == right.abs() { 0.0 } else { 0.75 })
}

pub fn Performance.is_out_of_patience(self) -> Bool { @seconds > patience_seconds }

fn Performance.unwind(self, swing: Swing) -> Hand? {
  if @is_out_of_patience() { return none }

  is_tight = looped_apart(swing).abs() > 7.5 * tau or contacts.is_skewered(swing.seat)
  is_stuck = @seconds > usual_seconds
  is_round_ending = @seconds.floor_mod(round_seconds) > round_seconds - tugging_seconds
  if is_round_ending and (is_tight or is_stuck) and not swing.chains.is_unwound() { return @tug() }
  if is_tight { return @haul_off_end(swing) }

  // A twist keeps the right chain from the end of the bar, so it comes out first. One that's wedged
  // against the bar needs more room, so it takes turns with carrying both chains back.
  if swing.chains.twist.turns != 0 {
    wound = mean_angle(swing)
    is_making_room = @seconds.floor_mod(10.0) >= 5.0 and wound.abs() >= 0.5
    return if is_making_room { lead_round(swing, wound) } else { :winding(0.0) }
  }

  // A right hook that keeps catching the end of the bar is worked loose by straightening the seat.
  (left, right) = (swing.chains.left.turns, swing.chains.right.turns)
  is_catching = (left.abs() >= 4 or (left - right).abs() >= 6) and @seconds > 3.0
  if is_catching and @seconds.floor_mod(2.0) > 1.0 { :winding(0.0) } else { carry_back(swing) }
}

// How far apart the chains' angles would be, if the seat lay along one side of the bar. It can
// reach more than halfway round, so neither the counts nor the angles say this of a seat that
// straddles it.
fn looped_apart(swing: Swing) -> F64 {
  (left, right) = (local_hook(:left), local_hook(:right))
  var traced = copy swing.chains.right
  for point in [Vector { ..right, y: 0.0 }, Vector { ..left, y: 0.0 }, left] {
    traced.follow(frame.place_of(swing.seat.point(point)))
  }

  radians(swing.chains.left.angle() - traced.angle())
}

// At eight or nine wraps apart, the right hook can hardly reach past the end of the bar. So the
// chains are given the same length, and the seat is hauled along the bar until it slips round the
// end. That frees a skewered seat too. Any twist has to wait, since there's no room to take it out.
fn Performance.haul_off_end(self, swing: Swing) -> Hand {
  if @seconds.floor_mod(round_seconds) < lining_up_seconds {
    return lead_round(swing, mean_angle(swing))
  }

  :carrying(vec3(1.0, frame.bar_height, 0.0))
}

// A seat can catch on the bar in too many ways to have a move for each. So each tug is in a
// direction that's well away from the last few.
fn Performance.tug(self) -> Hand {
  round = (@seconds / round_seconds).floor()
  :carrying(frame.around_bar((round * 1.7).sin(), round * 2.4, 1.0))
}

fn mean_angle(swing: Swing) -> F64 {
  radians(swing.chains.left.angle() + swing.chains.right.angle()) / 2.0
}

// Carries the seat back the way that it came, and then straightens it. The right chain is
// freed first, since it can then pass round the end of the bar while the left one is unwound.
fn carry_back(swing: Swing) -> Hand? {
  claim if result is none { swing.chains.is_unwound() }

  (left, right) = (swing.chains.left, swing.chains.right)
  apart = radians(left.angle() - right.angle())
  if right.turns != 0 and apart.abs() > 5.25 * tau { return even_out(swing, apart.sign()) }
  wound = radians(if right.turns != 0 { right.angle() } else { left.angle() })
  if wound.abs() < 0.5 {
    return if is_wound_to(swing, 0.0) and is_at_rest(swing) { none } else { :winding(0.0) }
  }

  lead_round(swing, wound)
}

// Chains that are six wraps apart can't be freed that way, since the left one would need a sixth.
// So they're given about the same length, and the right hook alone is taken round beyond the bar's
// end. It keeps close to the end, and wide of the axis, so that it's high enough to go over.
fn even_out(swing: Swing, direction: F64) -> Hand {
  wound = radians(swing.chains.left.angle()) - direction * 3.0 * tau
  if wound.abs() >= 0.5 { return lead_round(swing, wound) }
  if swing.seat.hook(:right).x < 0.42 { return :threading(frame.around_bar(0.5, 0.0, 0.15)) }
  :threading(frame.around_bar(0.45, radians(swing.chains.right.place.bearing()) + direction, 0.14))
}

// Leads the seat on round the bar, to take off this angle.
fn lead_round(swing: Swing, wound: F64) -> Hand {
  (left, right) = (swing.chains.left, swing.chains.right)
  bearing = radians(frame.place_of(swing.seat.position).bearing()) - wound.clamp(-0.6, 0.6)
  if left.turns == right.turns or wound.abs() < 2.0 {
    return :carrying(frame.around_bar(0.0, bearing, (swing.reach() * 0.85).clamp(0.35, 1.2)))
  }

  // With four wraps on the left chain, the right hook only just reaches past the end.
  is_tight = left.turns.abs() >= 4 and right.turns == 0
  :carrying(frame.around_bar(if is_tight { 0.6 } else { 0.35 }, bearing, 0.55))
}

fn is_at_rest(swing: Swing) -> Bool {
  is_lowest = swing.seat.position.y < Swing {}.seat.position.y + 0.008
  is_lowest and swing.seat.velocity.length() < 0.05 and swing.seat.position.xz().length() < 0.02
}
