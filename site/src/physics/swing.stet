// The swing's motion, a small step at a time. A step has three parts, each with a file in swing/:
// the forces act, the move is checked and counted, and a seat whose move is refused is unsnagged.
import math { tau }
import ../rules/chains { Chains, Side, to_meters }
import ../rules/winding
import ./contacts
import ./frame { Vector, across, limited }
import ./rigging { Ends, Rigging, barred_pass_limit, twist_route }
import ./seat { Limit, Seat, hook_rise }
import ../rules/counts { Counts }

part swing/forces, swing/counting, swing/snags

pub const step_seconds = 1.0 / 480.0
pub const gravity = 9.8

// These keep a step's coasting shorter than the bar is thick, and its turn far below half a turn.
pub const top_speed = 16.0
const top_spin = 45.0

// A chain gives by no more than this, in meters.
const most_stretch = 0.01

// How fast the seat struck the end of a chain, or something solid, in meters a second.
pub data Impacts { jerk: F64 = 0.0, knock: F64 = 0.0 }

pub fn Impacts.or_harder(self, other: Impacts) -> Impacts {
  Impacts { jerk: max(@jerk, other.jerk), knock: max(@knock, other.knock) }
}

pub data Swing { seat: Seat = Seat {}, chains: Chains = Chains {} }

pub fn Swing.counts(self) -> Counts {
  Counts { left: @chains.left.turns, right: @chains.right.turns }
}

fn Swing.ends(self) -> Ends { Ends(@chains, @seat) }

pub fn Swing.rigging(self) -> Rigging { @ends().rigging() }

// How much of a chain is loose, in meters.
pub fn Swing.slack(self, side: Side) -> F64 { @rigging().slack(@chains, @seat.hook(side), side) }

pub fn Swing.least_slack(self) -> F64 { min(@slack(:left), @slack(:right)) }

fn Swing.is_within_reach(self) -> Bool {
  @slack(:left) >= -most_stretch and @slack(:right) >= -most_stretch
}

fn Swing.is_clear_of_bar(self) -> Bool {
  frame.is_outside_bar(@seat.hook(:left)) and frame.is_outside_bar(@seat.hook(:right))
}

pub fn Swing.is_possible(self) -> Bool {
  @is_within_reach() and @is_clear_of_bar() and @chains.can_be_freed()
}

// How far from the bar the seat hangs, on the shorter of its chains.
pub fn Swing.reach(self) -> F64 {
  to_meters(min(@chains.lengths(:left).hanging, @chains.lengths(:right).hanging)) + hook_rise
}

// The reach that it will have when it's next straight above the bar, going forward if the direction
// is 1 and back if it's -1.
pub fn Swing.reach_over_bar(self, direction: Int) -> F64 {
  half_turns =
    max((2 * @chains.left.turns + direction).abs(), (2 * @chains.right.turns + direction).abs())
  lengths = chains.share_out(half_turns * winding.half_turn, @chains.twist.angle())
  to_meters(lengths.hanging) + hook_rise
}

// About how far out from under the bar the seat has the energy to swing.
pub fn Swing.sweep(self) -> F64 {
  reach = @reach()
  peak = @seat.position.y + @seat.velocity.length_squared() / (2.0 * gravity)
  rise = max(peak - (frame.bar_height - reach), 0.0)
  min((2.0 * reach * rise).sqrt(), reach)
}

// The spin at which the seat would keep the same face toward the bar.
pub fn Swing.orbit_spin(self, rigging: Rigging) -> Vector {
  arm = @seat.position - rigging.top
  arm.cross(@seat.velocity) / max(arm.length_squared(), 0.04)
}

// How fast the chains are twisting, in radians a second.
pub fn Swing.twist_speed(self) -> F64 { @seat.spin().dot(@rigging().spine) }

// The same in turns a minute, whichever way they're going.
pub fn Swing.rpm(self) -> F64 { @twist_speed().abs() * 60.0 / tau }

pub fn Swing.step(edit self, is_held: Bool = false) -> Impacts {
  claim is_counted(old self, self)
  claim keeps_its_loops(old self, self)
  claim if (old self).is_possible() { @is_possible() }

  if not is_held { @push_stalled_twist() }

  // The last way out of a snag follows the hand's pull alone, which the forces are about to swamp.
  pulled = copy @seat
  impacts = @feel_forces()
  var seat = copy @seat
  seat.coast(step_seconds)
  if @moved_to(seat) is some(next) {
    self = next
    return impacts
  }

  // The chains have run out or a hook has hit the bar, so the seat is snagged where it was.
  @seat.stop()
  if @unsnagged(seat, pulled, is_held) is some(next) { self = next }
  impacts
}
