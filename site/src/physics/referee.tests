// A plain second opinion on each step. It has its own figures and its own geometry, and calls none
// of the code that it judges, so that one slip can't change both. Lengths are in meters.
import math { pi, tau }
import vectors { vec3 }
import ../rules/chains { Side }
import ./frame { Vector }
import ./swing { Swing }

const bar_height = 2.55
const bar_radius = 0.044
const bar_end = 0.33

// Checks one step against the rules, from where the hooks were and where they are.
pub fn expect_lawful_step(before: Swing, after: Swing) {
  braid = Braid(after)
  twist = twist_of(after, braid)
  expect_real_twisting(before, after, braid)
  for side in Side.all {
    (from, to) = (hook_of(before, side), hook_of(after, side))
    (was, now) = (before.chains.winding(side).turns, after.chains.winding(side).turns)
    misses = was == 0 and to.x > bar_end and leans_clear(side, heading_of(before, to))
    expect now - was == if misses { 0 } else { passes_over(from, to) }
    expect was == 0 or now == was or is_high_enough(from, to)

    // A seat that's reeled in can move further in a step than the bar is thick.
    parts = ((to - from).length() / 0.01).to_int_clamped(0, 1000) + 1
    expect every i in 0..parts { is_outside_bar(to.mix(from, F64(i) / F64(parts))) }

    // The account rounds each length down to a micrometer.
    wrapped = min(coil_of(after, side).abs() / tau * 0.36, 1.8)
    twisted = min(max(twist.abs() - pi, 0.0) / tau * 0.07, 1.8 - wrapped)
    lengths = after.chains.lengths(side)
    expect (F64(lengths.wrapped) / 1e6).is_near(wrapped, 3e-6)
    expect (F64(lengths.twisted) / 1e6).is_near(twisted, 3e-6)

    slack = 1.8 - wrapped - twisted - span_of(after, side, braid)
    expect after.slack(side).is_near(slack, 3e-6) and after.slack(side) >= -0.01
  }
}

fn is_outside_bar(point: Vector) -> Bool {
  (point - vec3(min(point.x, bar_end), bar_height, 0.0)).length() > bar_radius
}

fn bolt_x(side: Side) -> F64 {
  if side == :left { -0.25 } else { 0.25 }
}

fn hook_of(swing: Swing, side: Side) -> Vector {
  swing.seat.position + swing.seat.rotation.rotate(vec3(bolt_x(side), 0.15, 0.0))
}

// How far a point is ahead of the bar and above it, in whole hundredths of a millimeter.
fn sighting(point: Vector) -> (F64, F64) {
  ((-point.z * 1e5).round(), ((point.y - bar_height) * 1e5).round())
}

fn passes_over(from: Vector, to: Vector) -> Int {
  ((from_ahead, from_above), (to_ahead, to_above)) = (sighting(from), sighting(to))
  if (from_ahead > 0.0) == (to_ahead > 0.0) { return 0 }
  height = from_above + (to_above - from_above) * from_ahead / (from_ahead - to_ahead)
  if height <= 0.0 { 0 } else if from_ahead > 0.0 { 1 } else { -1 }
}

// A wrapped chain goes over only if its hook crosses at least half as far above the axis as it's
// past the end. The margin is for the rounding to hundredths of a millimeter.
fn is_high_enough(from: Vector, to: Vector) -> Bool {
  (from_ahead, to_ahead) = (sighting(from).0, sighting(to).0)
  crossing = from.mix(to, from_ahead / (from_ahead - to_ahead))
  crossing.y - bar_height >= (crossing.x - bar_end) / 2.0 - 1e-5
}

// The bar catches any chain that's still alongside it 35 cm out, or where it's heading if that's
// nearer.
fn leans_clear(side: Side, heading: Vector) -> Bool {
  slope = (heading.x - bolt_x(side)) / from_bar(heading)
  heading.x > bar_end and slope * 0.35 > bar_end - bolt_x(side)
}

fn from_bar(point: Vector) -> F64 { (point.y - bar_height).hypot(point.z) }

// A chain heads for its hook, unless it has crossed the other. Then it heads for where they meet,
// and on up their braid, whose strands lie 2.1 cm from its middle.
fn heading_of(swing: Swing, hook: Vector) -> Vector {
  if swing.chains.twist.turns == 0 { return hook }
  braid = Braid(swing)
  down = braid.drop.normalize_or_zero()
  (inward, outward) = (braid.tops.cross(down).length(), braid.hooks.cross(down).length())
  round = 2.0 * 0.021 * (twist_of(swing, braid).abs() - pi)
  bottom = (hook_of(swing, :left) + hook_of(swing, :right)) / 2.0
  share = (0.35 / from_bar(bottom)).clamp(inward / (inward + round + outward), 1.0)
  bottom - braid.drop * (1.0 - share)
}

// How far round the bar a chain lies on it, in radians, but to a thousandth of a degree. That
// begins once the chain is above level.
fn coil_of(swing: Swing, side: Side) -> F64 {
  (ahead, above) = sighting(hook_of(swing, side))
  size = (ahead.abs().atan2(0.0 - above).to_degrees() * 1000.0).round() / 1000.0
  degrees = F64(swing.chains.winding(side).turns) * 360.0 + (if ahead > 0.0 { size } else { -size })
  (degrees - degrees.clamp(-90.0, 90.0)).to_radians()
}

// A turn of the coil is 36 cm round, and creeps 5.5 cm toward the tower.
fn top_of(swing: Swing, side: Side) -> Vector {
  (coil, radius) = (coil_of(swing, side), 0.36 / tau)
  x = bolt_x(side) - 0.055 * coil.abs() / tau
  vec3(x, bar_height - radius * coil.cos(), -radius * coil.sin())
}

// The lines from the left top to the right one, from the left hook to the right one, and down from
// the middle of the first to the middle of the second.
data Braid { tops: Vector, hooks: Vector, drop: Vector }

fn Braid.new(swing: Swing) -> Braid {
  (left_top, right_top) = (top_of(swing, :left), top_of(swing, :right))
  (left_hook, right_hook) = (hook_of(swing, :left), hook_of(swing, :right))
  Braid {
    tops: right_top - left_top,
    hooks: right_hook - left_hook,
    drop: (left_hook + right_hook - left_top - right_top) / 2.0,
  }
}

// The angle from the tops' line to the hooks', for someone who looks down between the chains.
fn Braid.angle(self) -> F64 {
  down = @drop.normalize_or_zero()
  size = @tops.cross(@hooks).dot(down).abs().atan2(@tops.cross(down).dot(@hooks.cross(down)))
  if @skew() > 0.0 { size } else { -size }
}

// This changes sign whenever the chains are in one plane, either side by side or crossing.
fn Braid.skew(self) -> F64 { @tops.cross(@hooks).dot(@drop) }

fn Braid.mix(self, other: Braid, share: F64) -> Braid {
  Braid {
    tops: @tops.mix(other.tops, share),
    hooks: @hooks.mix(other.hooks, share),
    drop: @drop.mix(other.drop, share),
  }
}

// However far the twist leaps, it gains or loses a turn only where the chains cross.
fn expect_real_twisting(before: Swing, after: Swing, to: Braid) {
  from = Braid(before)
  counted = F64(after.chains.twist.angle() - before.chains.twist.angle()) / 360_000.0
  expect counted.is_near((to.angle() - from.angle()) / tau + F64(crossings(from, to)), 1e-5)
}

// How often the chains cross as their four ends move in straight lines, less how often they cross
// back. The skew is then a cubic, which changes sign at most once between its turning points.
fn crossings(from: Braid, to: Braid) -> Int {
  stops = [0.0] + turning_points(from, to) + [1.0]
  var count = 0
  for i in 1..stops.size {
    var early = stops[i - 1], late = stops[i]
    was_positive = from.mix(to, early).skew() > 0.0
    if (from.mix(to, late).skew() > 0.0) == was_positive { continue }
    for _ in 0..50 {
      middle = (early + late) / 2.0
      if (from.mix(to, middle).skew() > 0.0) == was_positive {
        early = middle
      } else {
        late = middle
      }
    }

    if from.mix(to, early).angle().abs() > pi / 2.0 {
      count += if was_positive { 1 } else { -1 }
    }
  }

  count
}

// The shares of the way at which the skew, a t³ + b t² + c t + d, stops rising or falling.
fn turning_points(from: Braid, to: Braid) -> List<F64> {
  a = Braid {
    tops: to.tops - from.tops,
    hooks: to.hooks - from.hooks,
    drop: to.drop - from.drop,
  }.skew()

  b = (to.skew() + from.mix(to, -1.0).skew()) / 2.0 - from.skew()
  c = to.skew() - from.skew() - a - b
  if b * b <= 3.0 * a * c { return [] }
  far = -b - (b * b - 3.0 * a * c).sqrt() * (if b < 0.0 { -1.0 } else { 1.0 })
  [min(c / far, far / (3.0 * a)), max(c / far, far / (3.0 * a))].filter(share => 0.0 < share < 1.0)
}

// The twist in radians, with its whole turns taken from the count.
fn twist_of(swing: Swing, braid: Braid) -> F64 {
  counted = F64(swing.chains.twist.angle()) / 360_000.0 * tau
  measured = braid.angle() + ((counted - braid.angle()) / tau).round() * tau
  expect counted.is_near(measured, 3e-5)
  measured
}

// The length that a chain needs. One that has crossed the other goes in to meet it and out again,
// though that counts for less and less in the last 30 cm before the bar.
fn span_of(swing: Swing, side: Side, braid: Braid) -> F64 {
  straight = hook_of(swing, side) - top_of(swing, side)
  if swing.chains.twist.turns == 0 { return straight.length() }
  down = braid.drop.normalize_or_zero()
  sideways = (braid.tops.cross(down).length() + braid.hooks.cross(down).length()) / 2.0
  braided = straight.dot(down).hypot(sideways)
  share = min(braid.drop.length() / 0.3, 1.0)
  (share * braided * braided + (1.0 - share) * straight.length_squared()).sqrt()
}
