// The account of where each chain's length has gone. The physics hangs the seat from what's left,
// so these figures aren't just a report: they're what holds the swing up.
import ./winding { Place, Winding, full_turn, half_turn, quarter_turn }

// Lengths are in micrometers.
pub const chain_length = 1_800_000
pub const length_per_wrap = 360_000
pub const length_per_twist = 70_000
pub const most_wraps = chain_length / length_per_wrap

// With five wraps each way, the seat couldn't reach the bar's end, and so could never be freed.
pub const most_wraps_apart = 2 * most_wraps - 1

const per_centimeter = 10_000

pub type Side = left | right

pub data Lengths { hanging: Size, wrapped: Size, twisted: Size }

// The two chains' windings round the bar, and the seat's winding round the line that it hangs on.
pub data Chains {
  left: Winding = Winding(),
  right: Winding = Winding(),
  twist: Winding = Winding(),
}

pub fn Chains.winding(self, side: Side) -> Winding {
  match side {
    :left => @left
    :right => @right
  }
}

// Follows one chain's lower end to a new place. Each chain is counted by itself.
pub fn Chains.follow(edit self, side: Side, to: Place, is_past_end: Bool) {
  spec before = (old self).winding(side)
  spec passes = if is_past_end and before.turns == 0 {
    0
  } else {
    winding.crossing(before.place, to)
  }

  claim @winding(side).turns == before.turns + passes
  claim every other: Side {
    other == side or @winding(other) == (old self).winding(other)
  }

  claim @twist == old @twist

  match side {
    :left => @left.follow(to, is_past_end: is_past_end)
    :right => @right.follow(to, is_past_end: is_past_end)
  }
}

// Whether both hooks are below the bar's axis.
pub fn Chains.is_below_bar(self) -> Bool {
  claim result == every side: Side { @winding(side).place.above < 0 }

  @left.place.above < 0 and @right.place.above < 0
}

pub fn Chains.is_unwound(self) -> Bool {
  @left.turns == 0 and @right.turns == 0 and @twist.turns == 0
}

pub fn Chains.can_be_freed(self) -> Bool { (@left.turns - @right.turns).abs() <= most_wraps_apart }

// Whether a pass from the side that a chain is on would take the counts too far apart.
pub fn Chains.must_wait(self, side: Side) -> Bool {
  lead = if side == :left { @left.turns - @right.turns } else { @right.turns - @left.turns }
  (if @winding(side).place.ahead > 0 { lead } else { -lead }) >= most_wraps_apart
}

pub fn Chains.lengths(self, side: Side) -> Lengths {
  spec chain = @winding(side)
  claim result == share_out(chain.angle(), @twist.angle())
  claim result.hanging + result.wrapped + result.twisted == chain_length

  // Whatever was done to it before, a chain that's unwound and below the bar hangs in full.
  claim if chain.turns == 0 and chain.place.above <= 0 and @twist.turns == 0 {
    result.hanging == chain_length
  }

  // A wrap is never free.
  claim if chain.turns != 0 { result.hanging < chain_length }

  // The counts that the page shows agree with its lengths, wherever in a turn the seat is. A wrap
  // takes 36 cm, and a turn of twist takes 7.
  spec wraps = chain.turns.abs()
  spec twists = @twist.turns.abs()
  claim min(wraps * 360_000 - 270_000, 1_800_000) <= result.wrapped <= wraps * 360_000 + 90_000
  claim result.twisted <= twists * 70_000
  claim result.hanging == 0 or result.twisted >= (twists - 1) * 70_000

  share_out(@winding(side).angle(), @twist.angle())
}

// A chain starts to lie on the bar once it's raised past level. Two chains start to wind round each
// other once they've crossed, at half a turn. Neither can use more chain than there is.
pub fn share_out(wrap_angle: Int, twist_angle: Int) -> Lengths {
  claim result.hanging + result.wrapped + result.twisted == chain_length
  claim result.wrapped == min(used_by(wrap_angle, quarter_turn, length_per_wrap), chain_length)
  claim result.hanging == 0 or result.twisted == used_by(twist_angle, half_turn, length_per_twist)

  on_bar = max(wrap_angle.abs() - quarter_turn, 0)
  in_braid = max(twist_angle.abs() - half_turn, 0)
  wrapped = min(on_bar * length_per_wrap / full_turn, chain_length)
  twisted = min(in_braid * length_per_twist / full_turn, chain_length - wrapped)
  Lengths { hanging: chain_length - wrapped - twisted, wrapped, twisted }
}

spec fn used_by(angle: Int, free_angle: Int, per_turn: Int) -> Int {
  if -free_angle <= angle <= free_angle { return 0 }
  (max(angle, -angle) - free_angle) * per_turn / full_turn
}

pub proof fn winding_further_never_lengthens(
  wrap: Int,
  more_wrap: Int,
  twist: Int,
  more_twist: Int,
) {
  claim if wrap.abs() <= more_wrap.abs() and twist.abs() <= more_twist.abs() {
    share_out(more_wrap, more_twist).hanging <= share_out(wrap, twist).hanging
  }
}

pub proof fn each_turn_costs_the_same(wrap: u32, twist: u32) {
  spec hanging = share_out(wrap, twist).hanging
  claim if wrap >= quarter_turn {
    share_out(Int(wrap) + full_turn, twist).hanging == max(hanging - length_per_wrap, 0)
  }

  claim if twist >= half_turn {
    share_out(wrap, Int(twist) + full_turn).hanging == max(hanging - length_per_twist, 0)
  }
}

// The same lengths as the page shows them, rounded so that they still add up to the whole chain.
pub fn Chains.centimeters(self, side: Side) -> Lengths {
  spec exact = @lengths(side)
  claim result.hanging + result.wrapped + result.twisted == 180
  claim (result.hanging * per_centimeter - exact.hanging).abs() <= 5_000
  claim (result.wrapped * per_centimeter - exact.wrapped).abs() <= 5_000
  claim (result.twisted * per_centimeter - exact.twisted).abs() <= 10_000

  lengths = @lengths(side)
  wrapped = to_centimeters(lengths.wrapped)
  used = to_centimeters(lengths.wrapped + lengths.twisted)
  Lengths { hanging: to_centimeters(chain_length) - used, wrapped, twisted: used - wrapped }
}

fn to_centimeters(length: Int) -> Int { (length + per_centimeter / 2) / per_centimeter }

pub fn to_meters(length: Int) -> F64 { F64(length) / 1_000_000.0 }
