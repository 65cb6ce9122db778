// How the Unwind button frees a swing. At each step, `choose` picks a move from how the swing is
// and how long it has been at work, and `Move.hand` makes it. Angles are in radians.
import math { tau }
import vectors { vec3 }
import ./contacts
import ./frame { Vector, radians }
import ./hand { Hand, is_wound_to }
import ./seat { local_hook }
import ./swing { Swing }

// A seat that's wedged against the bar may never get where it's being taken.
const patience_seconds = 60.0

// The other moves free almost any swing in this time, so one that takes longer is stuck.
const stuck_seconds = 18.0

// With this many wraps on the left chain, the right hook only just reaches past the end of the bar.
const barely_reaching_wraps = 4

// There, or with the counts this far apart, the hook may catch on the end. It's taken to have done
// so if the seat isn't free in this time.
const catching_apart = 6
const caught_seconds = 3.0

// Any further apart than this, the left chain would need a sixth wrap to let the right one be
// carried back. The quarter turn is for hooks that aren't at the same place round the bar.
const threading_apart = 5.25 * tau

// From this far apart, the right hook can hardly reach past the end at all.
const pinned_apart = 8

// Chains that are six wraps apart have the same length when the left one has this much.
const even_share = 3.0 * tau

// A seat that's within this angle of where it's being led has got there.
const near_enough = 0.5

// A move that may not work takes turns with another. It has the end of each period, in seconds.
data Shift { period: F64, from: F64 }

fn Shift.is_on(self, seconds: F64) -> Bool { seconds.floor_mod(@period) >= @from }

// The first two share a period, so a pinned seat is lined up, hauled and then tugged.
const hauling = Shift { period: 3.0, from: 1.3 }
const tugging = Shift { period: 3.0, from: 2.3 }
const making_room = Shift { period: 10.0, from: 5.0 }
const straightening = Shift { period: 2.0, from: 1.0 }

// The moves, in the order that they're tried. `wound` is the angle to take off round the bar.
type Move =
  // Pulls a pinned or stuck seat somewhere new.
  | tug
  // Gives a pinned seat's chains the same length, and then hauls it along the bar until it slips
  // round the end.
  | line_up(wound: F64)
  | haul_off_end
  // Takes out a twist. One that's wedged against the bar needs both chains carried back first.
  | make_room(wound: F64)
  | untwist
  // Works loose a right hook that has caught the end of the bar.
  | straighten
  // Gives chains that are six apart the same length, and then takes the right hook alone round
  // beyond the end. `direction` is 1 for forward and -1 for back.
  | even_out(wound: F64)
  | thread(direction: F64)
  // Carries the seat back the way that it came, which is all that an ordinary swing needs.
  | carry_back(wound: F64)
  // Holds a freed seat until it hangs straight and still.
  | steady
  | let_go

pub fn is_out_of_patience(seconds: F64) -> Bool { seconds > patience_seconds }

// What the hand does this long after the press, or none once Unwind is over.
pub fn next_hand(swing: Swing, seconds: F64) -> Hand? {
  claim if result is none { swing.chains.is_unwound() or is_out_of_patience(seconds) }

  if is_out_of_patience(seconds) { none } else { choose(swing, seconds).hand(swing, seconds) }
}

fn choose(swing: Swing, seconds: F64) -> Move {
  claim if result is :let_go { swing.chains.is_unwound() }

  (left, right, apart) = (swing.chains.left, swing.chains.right, Apart(swing))
  both = radians(left.angle() + right.angle()) / 2.0

  // A pinned seat has no room for any of the later moves, so even its twist has to wait.
  is_pinned = apart.looped.abs() >= pinned_apart or contacts.is_skewered(swing.seat)
  needs_tug = (is_pinned or seconds > stuck_seconds) and not swing.chains.is_unwound()
  if needs_tug and tugging.is_on(seconds) { return :tug }
  if is_pinned {
    return if hauling.is_on(seconds) { :haul_off_end } else { :line_up(both) }
  }

  // A twist keeps the right chain from the end of the bar, so it comes out before the wraps.
  if swing.chains.twist.turns != 0 {
    return if is_wound(both) and making_room.is_on(seconds) { :make_room(both) } else { :untwist }
  }

  may_catch = left.turns.abs() >= barely_reaching_wraps or apart.counted.abs() >= catching_apart
  if may_catch and seconds > caught_seconds and straightening.is_on(seconds) { return :straighten }

  if right.turns != 0 and apart.angle.abs() > threading_apart {
    direction = apart.angle.sign()
    uneven = radians(left.angle()) - direction * even_share
    return if is_wound(uneven) { :even_out(uneven) } else { :thread(direction) }
  }

  // The right chain is freed first, since it can then go round the end while the left is unwound.
  wound = radians(if right.turns != 0 { right.angle() } else { left.angle() })
  if is_wound(wound) { return :carry_back(wound) }
  if is_wound_to(swing, 0.0) and is_at_rest(swing) { :let_go } else { :steady }
}

fn is_wound(angle: F64) -> Bool { angle.abs() >= near_enough }

fn is_at_rest(swing: Swing) -> Bool {
  is_lowest = swing.seat.position.y < Swing {}.seat.position.y + 0.008
  is_lowest and swing.seat.velocity.length() < 0.05 and swing.seat.position.xz().length() < 0.02
}

// How far the left chain is ahead of the right one. These can differ by a wrap when the seat is
// tipped or straddles the bar, so none can stand in for another without changing Unwind's moves.
data Apart {
  // In wraps, as the counts show it. It jumps while one hook has gone over and the other hasn't.
  counted: Int,
  // In wraps, as it would be if the right hook were brought along the seat to the left one. It
  // doesn't jump then, and is right even for a seat that reaches more than halfway round the bar.
  looped: Int,
  // As the angle between the hooks, which shows how far the right one has been threaded round.
  angle: F64,
}

fn Apart.new(swing: Swing) -> Apart {
  (left, right) = (swing.chains.left, swing.chains.right)
  (to, from) = (local_hook(:left), local_hook(:right))
  var traced = copy right
  for point in [Vector { ..from, y: 0.0 }, Vector { ..to, y: 0.0 }, to] {
    traced.follow(frame.place_of(swing.seat.point(point)))
  }

  Apart {
    counted: left.turns - right.turns,
    looped: left.turns - traced.turns,
    angle: radians(left.angle() - right.angle()),
  }
}

fn Move.hand(self, swing: Swing, seconds: F64) -> Hand? {
  match self {
    :tug => tug(seconds)
    :haul_off_end => :carrying(vec3(1.0, frame.bar_height, 0.0))
    :line_up(wound) | :make_room(wound) | :even_out(wound) | :carry_back(wound) =>
      lead_round(swing, wound)
    :untwist | :straighten | :steady => :winding(0.0)
    :thread(direction) => thread(swing, direction)
    :let_go => none
  }
}

// A seat can catch on the bar in too many ways to have a move for each. So each tug is in a
// direction that's well away from the last few.
fn tug(seconds: F64) -> Hand {
  earlier_tugs = (seconds / tugging.period).floor()
  :carrying(frame.around_bar((earlier_tugs * 1.7).sin(), earlier_tugs * 2.4, 1.0))
}

// Takes the right hook out past the end, and then round. It keeps close to the end, and wide of the
// axis, so that it's high enough to go over.
fn thread(swing: Swing, direction: F64) -> Hand {
  is_short_of_end = swing.seat.hook(:right).x < 0.42
  if is_short_of_end { return :threading(frame.around_bar(0.5, 0.0, 0.15)) }
  :threading(frame.around_bar(0.45, radians(swing.chains.right.place.bearing()) + direction, 0.14))
}

// Leads the seat on round the bar, to take off this angle. While the counts differ, it keeps to the
// right, so that the right chain can miss the bar.
fn lead_round(swing: Swing, wound: F64) -> Hand {
  (left, right) = (swing.chains.left, swing.chains.right)
  bearing = radians(frame.place_of(swing.seat.position).bearing()) - wound.clamp(-0.6, 0.6)
  is_nearly_there = wound.abs() < 2.0
  if left.turns == right.turns or is_nearly_there {
    return :carrying(frame.around_bar(0.0, bearing, (swing.reach() * 0.85).clamp(0.35, 1.2)))
  }

  barely_reaches_end = left.turns.abs() >= barely_reaching_wraps and right.turns == 0
  :carrying(frame.around_bar(if barely_reaches_end { 0.6 } else { 0.35 }, bearing, 0.55))
}
