// The shape that the two chains make between the bar and the seat, and how they hold the seat back.
import math { pi }
import ../rules/chains { Chains, Side, to_meters }
import ./frame { Vector, across, radians, sign_of }
import ./seat { Limit, Seat }
import ../rules/winding { Place }

// Very near an axis, a tiny move is a large angle. No lever is taken to be shorter than this.
const shortest_lever = 0.005
const shortest_spine = 0.16

// How far a wrapped chain keeps its hook from a pass that's barred, in meters.
const barred_clearance = 0.02

// At this distance from the spine, a turn of braid is about as long as the account says.
pub const braid_radius = 0.021

// Halving a step's move this often leaves a few micrometers at most.
const most_halvings = 16

// Half of the line from the left chain to the right one, at the top or the bottom, as it's seen
// along the spine.
pub data Spread { direction: Vector, width: F64, lean: F64 }

// The spine is the line from midway between the chains' tops to midway between their hooks. It's
// what they twist around.
pub data Rigging { top: Vector, spine: Vector, length: F64, upper: Spread, lower: Spread }

// How far round the bar a chain lies on it, in radians.
pub fn coil_angle(chains: Chains, side: Side) -> F64 {
  angle = radians(chains.winding(side).angle())
  angle.sign() * max(angle.abs() - pi / 2.0, 0.0)
}

// Where a chain leaves the bar.
pub fn top_of(chains: Chains, side: Side) -> Vector {
  frame.coil_point(side, coil_angle(chains, side))
}

// The chains' four ends, as the point midway between their tops, the line from there to midway
// between their hooks, and the lines from the left chain to the right one at the top and the
// bottom.
pub data Ends { top: Vector, drop: Vector, upper: Vector, lower: Vector }
Ends is vector

pub fn Ends.new(chains: Chains, seat: Seat) -> Ends {
  (left_top, right_top) = (top_of(chains, :left), top_of(chains, :right))
  (left_hook, right_hook) = (seat.hook(:left), seat.hook(:right))
  top = left_top.mix(right_top, 0.5)
  Ends {
    top,
    drop: left_hook.mix(right_hook, 0.5) - top,
    upper: right_top - left_top,
    lower: right_hook - left_hook,
  }
}

pub fn Ends.rigging(self) -> Rigging {
  spine = @drop.normalize() else -frame.upward
  Rigging {
    top: @top,
    spine,
    length: @drop.length(),
    upper: spread(@upper, spine),
    lower: spread(@lower, spine),
  }
}

fn spread(left_to_right: Vector, spine: Vector) -> Spread {
  seen = across(left_to_right, spine)
  Spread {
    direction: seen.normalize_or_zero(),
    width: seen.length() / 2.0,
    lean: left_to_right.dot(spine) / 2.0,
  }
}

// The shares of the spine's length at which crossed chains meet, and part again. A taut chain has
// one slope all the way, so each part's height goes by how far it runs sideways.
pub fn Rigging.braid_shares(self, twist: F64) -> (F64, F64) {
  sideways = max(@upper.width + braid_radius * max(twist.abs() - pi, 0.0) + @lower.width, 0.001)
  (@upper.width / sideways, 1.0 - @lower.width / sideways)
}

// The seat's turn about the spine, on a dial whose top is where the chains cross.
pub fn Rigging.twist_place(self) -> Place {
  (upper, lower) = (@upper.direction, @lower.direction)
  Place.of(upper.cross(lower).dot(@spine), -upper.dot(lower))
}

// The places that the twist's dial goes through as the chains' ends move in straight lines. Where a
// spread is seen nearly end on, or the spine is short, the dial can go more than half round in one
// step. Its last place alone would then have it go the other way, and be out by a whole turn.
pub fn twist_route(from: Ends, to: Ends, halvings: Int = most_halvings) -> List<Place> {
  claim result.last() == to.rigging().twist_place()

  rigging = to.rigging()
  if halvings <= 0 or rigging.is_small_move(to - from) { return [rigging.twist_place()] }
  middle = (from + to) / 2.0
  twist_route(from, middle, halvings: halvings - 1)
    + twist_route(middle, to, halvings: halvings - 1)
}

// Whether a move to here shifted each spread by at most half of its width, as it's seen along the
// spine. The dial has then gone less than a quarter of the way round.
fn Rigging.is_small_move(self, move: Ends) -> Bool {
  tilt = move.drop.length() / max(@length, 1e-12)
  @upper.is_small_shift(move.upper.length(), tilt)
    and @lower.is_small_shift(move.lower.length(), tilt)
}

fn Spread.is_small_shift(self, distance: F64, tilt: F64) -> Bool {
  distance + 2.0 * (@width + @lean.abs()) * tilt <= @width
}

// The braid's pull fades out as the hooks come up to the bar, where the spine has no clear
// direction.
fn Rigging.clarity(self) -> F64 { min(@length / 0.3, 1.0) }

// How far the twist goes on for each radian that the seat turns. If its hooks are nearly in line
// with the spine, tipping it does far more than turning it about the spine.
pub fn Rigging.twist_per_turn(self) -> Vector {
  (@spine - @lower.direction * (@lower.lean / max(@lower.width, shortest_lever))) * @clarity()
}

// The length of chain that it takes to get from the bar to a hook, apart from what's in the braid.
fn Rigging.span(self, chains: Chains, hook: Vector, side: Side) -> F64 {
  detour = if chains.twist.turns == 0 { 0.0 } else { @detour_squared() }
  max(((hook - top_of(chains, side)).length_squared() + detour).sqrt(), 0.001)
}

// How much of a chain's hanging length is to spare, in meters.
pub fn Rigging.slack(self, chains: Chains, hook: Vector, side: Side) -> F64 {
  to_meters(chains.lengths(side).hanging) - @span(chains, hook, side)
}

// A chain's limit is that its slack can't fall below nothing.
pub fn Rigging.limit(self, chains: Chains, seat: Seat, side: Side) -> Limit {
  hook = seat.hook(side)
  span = @span(chains, hook, side)
  toward_top = (top_of(chains, side) - hook) / span
  var limit = Limit { gap: @slack(chains, hook, side), push: frame.zero, turn: frame.zero }
  pull(edit limit, seat, hook, toward_top + unwrapping_pull(chains, side, hook))
  if chains.twist.turns != 0 {
    @add_braid(edit limit, seat, span, F64(chains.twist.turns).sign())
  }

  limit
}

// The chains bunch up between the seat and the bar, and keep the spine from shrinking to nothing.
// Without this it could flip end for end, and leave the seat wedged for good.
pub fn Rigging.bunching(self, seat: Seat) -> Limit {
  var limit = Limit { gap: max(@length - shortest_spine, 0.0), push: frame.zero, turn: frame.zero }
  pull(edit limit, seat, @top + @spine * @length, @spine)
  limit
}

// Keeps a wrapped chain's hook on the side of the axis that it rose on, while it may not go over.
// Two passes are barred: one that's too low beyond the free end, where the loop would slip off, and
// one at any height that would put the counts ten apart. This limit never pushes upward.
pub fn barred_pass_limit(chains: Chains, seat: Seat, side: Side, seconds: F64) -> Limit? {
  if chains.winding(side).turns == 0 { return none }
  hook = seat.hook(side)
  next_hook = hook + (seat.velocity + seat.spin().cross(hook - seat.position)) * seconds
  is_low = frame.spot_of(hook).is_low() or frame.spot_of(next_hook).is_low()
  if not is_low and not chains.must_wait(side) { return none }

  // Its side is the one that the count has it on, or it could be pushed into a pass that's refused.
  (place, outward) = (frame.place_of(hook), frame.from_axis(hook))
  aside = if place.ahead > 0 { frame.forward } else { -frame.forward }
  away = if place.above < 0 { outward.normalize_or_zero() } else { aside }
  var limit = Limit {
    gap: outward.dot(away) - barred_clearance,
    push: frame.zero,
    turn: frame.zero,
  }

  pull(edit limit, seat, hook, away)
  limit
}

fn pull(edit limit: Limit, seat: Seat, at: Vector, force: Vector) {
  limit.push += force
  limit.turn += (at - seat.position).cross(force)
}

// Going further round the bar uses up chain, so a wrapped chain pulls its hook back the other way.
// The chain's top moves round too, which makes up for that unless the hook is off to one side.
fn unwrapping_pull(chains: Chains, side: Side, hook: Vector) -> Vector {
  angle = coil_angle(chains, side)
  outward = frame.from_axis(hook)
  distance = max(outward.length(), shortest_lever)
  span = max((hook - top_of(chains, side)).length(), distance)
  onward = frame.rightward.cross(outward) / distance
  onward * (-angle.sign() * frame.coil_radius * (1.0 / distance - 1.0 / span))
}

// Chains that have crossed have to go in to the spine and out again. This is what that adds to the
// square of a chain's span.
fn Rigging.detour_squared(self) -> F64 {
  2.0 * @clarity() * @upper.width * @lower.width * (1.0 + @upper.direction.dot(@lower.direction))
}

// Adds the forces that come from the detour, and from the length that the braid takes up. Each is
// the rate at which that length changes as the hooks spread apart or the spine swings, so the braid
// gives back the energy that went into it.
fn Rigging.add_braid(self, edit limit: Limit, seat: Seat, span: F64, direction: F64) {
  (upper, lower) = (@upper, @lower)
  both = upper.direction + lower.direction
  per_radian = direction * @clarity() * to_meters(chains.length_per_twist) / (2.0 * pi)
  upper_turn = @spine.cross(upper.direction) * (per_radian / max(upper.width, shortest_lever))
  lower_turn = @spine.cross(lower.direction) * (per_radian / max(lower.width, shortest_lever))

  by_spread = both * (upper.width / span) + lower_turn
  by_swing = upper_turn * upper.lean
    - lower_turn * lower.lean
    - both * ((lower.width * upper.lean + upper.width * lower.lean) / span)
  for side in Side.all {
    force = by_spread * sign_of(side) + by_swing / max(@length, shortest_lever)
    pull(edit limit, seat, seat.hook(side), force * -0.5)
  }
}
