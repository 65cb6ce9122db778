// How a slack chain droops and whips about. A chain is light beside the seat, so this follows the
// swing and never pushes back on it.
import math { pi, tau }
import ../rules/chains { Side }
import ../rules/winding { crossing }
import ./frame { Vector, limited }
import ./rigging { coil_angle, top_of }
import ./swing { Swing, gravity, step_seconds }

const segments = 18
const damping = 0.996

// A chain with less slack than this is drawn straight.
const tautness = 0.001

// A loop is fully draped once its hook is this far past the end, and this far too low to go over.
const draping_depth = 0.05

data Bead { at: Vector, before: Vector }

// A string of beads, from where a chain leaves the bar to its hook.
pub type Droop { side: Side, beads: List<Bead> }
  claim @beads.size == segments + 1

pub fn Droop.new(swing: Swing, side: Side) -> Droop {
  (top, hook) = (frame.coil_point(side, draped_angle(swing, side)), swing.seat.hook(side))
  beads = List.filled_by(segments + 1, i => Bead {
    at: top.mix(hook, share(i)),
    before: top.mix(hook, share(i)),
  })

  Droop { side, beads }
}

// How far round the bar a chain lies, counting what lies there loosely. A hook that's raised beyond
// the end can't lift a slack loop off the bar, so that stays draped over it as it is at rest.
pub fn draped_angle(swing: Swing, side: Side) -> F64 {
  (angle, hook) = (coil_angle(swing.chains, side), swing.seat.hook(side))
  past_end = hook.x - frame.bar_end
  depth = min(past_end, past_end / 2.0 - (hook.y - frame.bar_height))
  lifted = F64(swing.chains.winding(side).turns.abs()) * tau - pi / 2.0 - angle.abs()
  if depth <= 0.0 or lifted <= 0.0 { return angle }

  // What's laid on the bar can also take the chain as much further from its hook.
  spare = max(swing.slack(side), 0.0) / 2.0 / frame.coil_radius
  angle + angle.sign() * min(lifted * min(depth / draping_depth, 1.0), spare)
}

fn share(index: Int) -> F64 { F64(index) / F64(segments) }

pub fn Droop.step(edit self, swing: Swing) {
  angle = draped_angle(swing, @side)
  (top, hook) = (frame.coil_point(@side, angle), swing.seat.hook(@side))
  distance = (hook - top).length()
  draped = (angle - coil_angle(swing.chains, @side)).abs() * frame.coil_radius
  straight_length = (hook - top_of(swing.chains, @side)).length()
  length = max(straight_length + max(swing.slack(@side) - tautness, 0.0) - draped, distance)
  for edit bead in @beads { bead.fall() }
  @pull_together(length / F64(segments))

  // A loop that's caught over the bar would show a turn that the chain hasn't got, so it drops
  // through.
  is_caught = @is_looped_round_bar(top, hook)

  // No bead can be further from the straight line than a chain of this length could bow.
  room = length * length - distance * distance
  for i, edit bead in @beads {
    straight = top.mix(hook, share(i))
    bow = (room * share(i) * (1.0 - share(i))).sqrt()
    free = if is_caught { bead.at } else { outside_solids(bead.at) }
    bead.at = straight + limited(free - straight, bow)
  }
}

// Whether the beads, and the straight line back from the hook to the top, go round the bar.
fn Droop.is_looped_round_bar(self, top: Vector, hook: Vector) -> Bool {
  var from = frame.place_of(top), passes = crossing(frame.place_of(hook), from)
  for i in 1..=segments {
    to = frame.place_of(if i == segments { hook } else { @beads[i].at })
    passes += crossing(from, to)
    from = to
  }

  passes != 0
}

fn Bead.fall(edit self) {
  next = @at + (@at - @before) * damping - frame.upward * (gravity * step_seconds * step_seconds)
  @before = @at
  @at = next
}

fn Droop.pull_together(edit self, spacing: F64) {
  for i in 0..segments {
    line = @beads[i + 1].at - @beads[i].at
    excess = (line - limited(line, spacing)) / 2.0
    @beads[i].at += excess
    @beads[i + 1].at -= excess
  }
}

fn outside_solids(point: Vector) -> Vector {
  axis = frame.nearest_on_bar(point)
  if (point - axis).length() < frame.coil_radius {
    return axis + (point - axis).normalize_or_zero() * frame.coil_radius
  }

  Vector { ..point, y: max(point.y, 0.02) }
}

// How far the chain is from the straight line, at this share of the way from its top to its hook.
pub fn Droop.sag(self, along: F64) -> Vector {
  index = (along * F64(segments)).to_int_clamped(0, segments - 1)
  point = @beads[index].at.mix(@beads[index + 1].at, along * F64(segments) - F64(index))
  point - @beads[0].at.mix(@beads[segments].at, along)
}
