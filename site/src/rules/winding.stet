// An exact count of the times that something has gone round an axis, such as a chain round the bar.
// It's kept in whole numbers, so no amount of swinging can make it drift.

// Angles are in thousandths of a degree.
pub const full_turn = 360_000
pub const half_turn = 180_000
pub const quarter_turn = 90_000

const places_per_meter = 100_000.0
const farthest = 10_000_000

pub type Offset = Int where -farthest <= it <= farthest

// A point as it's seen along the axis, which is at (0, 0).
pub data Place { ahead: Offset, above: Offset }

pub fn Place.of(ahead: F64, above: F64) -> Place {
  Place { ahead: to_offset(ahead), above: to_offset(above) }
}

fn to_offset(meters: F64) -> Offset {
  (meters * places_per_meter).round().to_int_clamped(-farthest, farthest)
}

// The angle from straight down, which is positive ahead of the axis.
pub fn Place.bearing(self) -> Int {
  claim -half_turn <= result <= half_turn
  claim if @above <= 0 { -quarter_turn <= result <= quarter_turn }

  degrees = F64(@ahead.abs()).atan2(F64(-@above)).to_degrees()
  most = if @above <= 0 { quarter_turn } else { half_turn }
  size = (degrees * 1000.0).round().to_int_clamped(0, most)
  if @ahead > 0 { size } else { -size }
}

// Whether the straight line from a place that's ahead of the axis to one that isn't goes above it.
// The sum is the line's height at the axis, multiplied by the distance that it covers.
spec fn goes_over(front: Place, back: Place) -> Bool {
  front.ahead > 0
    and back.ahead <= 0
    and front.above * (front.ahead - back.ahead) + (back.above - front.above) * front.ahead > 0
}

// This is 1 for a move that passes over the axis from ahead, -1 from behind, and otherwise 0.
pub fn crossing(from: Place, to: Place) -> Int {
  claim result == if goes_over(from, to) { 1 } else if goes_over(to, from) { -1 } else { 0 }

  sweep = from.ahead * to.above - from.above * to.ahead
  if from.ahead > 0 and to.ahead <= 0 and sweep > 0 { return 1 }
  if from.ahead <= 0 and to.ahead > 0 and sweep < 0 { return -1 }
  0
}

// A place, and how far it is past the bar's free end. That's negative alongside the bar.
pub data Spot { place: Place, past_end: Offset }

pub fn Spot.of(place: Place, past_end: F64) -> Spot {
  Spot { place, past_end: to_offset(past_end) }
}

// Whether it's past the end, and less than half as far above the axis as that.
pub fn Spot.is_low(self) -> Bool { @past_end > 0 and 2 * @place.above < @past_end }

// Whether a straight move passes over the axis at a low spot, where a wrapped chain would have to
// slip round the end of the bar to follow it.
pub fn is_low_pass(from: Spot, to: Spot) -> Bool {
  spec passes = crossing(from.place, to.place) != 0
  claim if result { passes }
  claim if passes and from.is_low() and to.is_low() { result }

  // A pass that's alongside the bar, or high enough from start to finish, is never low.
  claim if from.past_end <= 0 and to.past_end <= 0 { not result }
  claim if 2 * from.place.above >= from.past_end and 2 * to.place.above >= to.past_end {
    not result
  }

  // Each end of the move counts for more at the axis, the further the other end is from there.
  (from_weight, to_weight) = (to.place.ahead.abs(), from.place.ahead.abs())
  above = from.place.above * from_weight + to.place.above * to_weight
  past_end = from.past_end * from_weight + to.past_end * to_weight
  crossing(from.place, to.place) != 0 and 2 * above < past_end
}

// Once it's made, only `follow` can change the count, since other files can't write it.
pub type Winding { pub readonly turns: Int, pub readonly place: Place }

pub fn Winding.new() -> Winding {
  claim result.turns == 0

  Winding { turns: 0, place: Place { ahead: 0, above: -1 } }
}

// A count that was made on an earlier visit.
pub fn Winding.resumed(turns: Int, place: Place) -> Winding { Winding { turns, place } }

// The whole angle that it has gone through, from straight down.
pub fn Winding.angle(self) -> Int { @turns * full_turn + @place.bearing() }

// Moves in a straight line to a new place. A chain that `is_past_end` leans out beyond the free end
// of the bar, and so misses it, unless it's already wrapped and held there by its own coil.
pub fn Winding.follow(edit self, to: Place, is_past_end: Bool = false) {
  spec misses = is_past_end and old @turns == 0
  claim @place == to
  claim @turns == old @turns + (if misses { 0 } else { crossing(old @place, to) })

  // Swinging underneath never counts, and nor does rising on one side and falling back.
  claim if old @place.above <= 0 and to.above <= 0 { @turns == old @turns }
  claim if (old @place.ahead > 0) == (to.ahead > 0) { @turns == old @turns }

  // A pass over the top is never lost, and never counted twice.
  claim if not misses and old @place.above > 0 and to.above > 0 {
    @turns - old @turns == Int(old @place.ahead > 0) - Int(to.ahead > 0)
  }

  if not is_past_end or @turns != 0 { @turns += crossing(@place, to) }
  @place = to
}

// Moves in a straight line to each of these places in turn.
pub fn Winding.follow_route(edit self, route: [Place]) {
  claim @place == (route.last() else old @place)
  claim @turns == old @turns + crossings(old @place, route)

  for place in route { @follow(place) }
}

pub spec fn crossings(start: Place, route: [Place]) -> Int {
  end = route.last() else return 0
  earlier = route[..route.size - 1]
  crossings(start, earlier) + crossing(earlier.last() else start, end)
}

// However often something wavers over the top, going back takes off just what going there put on.
pub proof fn going_back_undoes_a_move(from: Place, to: Place) {
  claim crossing(from, to) + crossing(to, from) == 0
}
