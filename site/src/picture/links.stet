// Where each link of a chain is: round the bar, through the braid, and down to the hook.
import math { pi, tau }
import ../physics/droop { draped_angle }
import ../physics/frame { Vector, radians }
import ../physics/playground { Playground }
import ../physics/rigging { Rigging, braid_radius }
import ../rules/chains { Side }

pub const link_count = 32

const samples = 120

// The points at which one link meets the next, from the bolt to the hook.
pub fn joints(playground: Playground, side: Side) -> List<Vector> {
  evenly_along(path(playground, side), link_count)
}

pub fn path(playground: Playground, side: Side) -> List<Vector> {
  coil(playground, side) + hanging_part(playground, side)
}

fn coil(playground: Playground, side: Side) -> List<Vector> {
  angle = draped_angle(playground.swing, side)
  count = (angle.abs() * 4.0).ceil().to_int_clamped(0, 1000)
  List.filled_by(count, i => frame.coil_point(side, angle * F64(i) / F64(count)))
}

fn hanging_part(playground: Playground, side: Side) -> List<Vector> {
  swing = playground.swing
  (top, hook) = (frame.coil_point(side, draped_angle(swing, side)), swing.seat.hook(side))
  braid = Braid(swing.rigging(), radians(swing.chains.twist.angle()), side)

  // Chains that are wound together droop together, as far as the tighter one lets them.
  tighter: Side = if swing.slack(:left) < swing.slack(:right) { :left } else { :right }
  togetherness = min(braid.angle.abs() / pi, 1.0)
  List.filled_by(samples + 1, i => {
    along = F64(i) / F64(samples)
    sag = playground.droop(side).sag(along).mix(playground.droop(tighter).sag(along), togetherness)
    taut = if swing.chains.twist.turns == 0 {
      top.mix(hook, along)
    } else {
      braid.point(top, hook, along)
    }

    taut + sag
  })
}

// One chain's spiral round the spine. It lies between `start` and `end`, which are shares of the
// spine's length, and the chain runs straight from there to its top and its hook.
data Braid { rigging: Rigging, first_angle: F64, angle: F64, start: F64, end: F64 }

fn Braid.new(rigging: Rigging, twist: F64, side: Side) -> Braid {
  (start, end) = rigging.braid_shares(twist)
  Braid {
    rigging,
    first_angle: twist.sign() * pi / 2.0 + (if side == :left { pi } else { 0.0 }),
    angle: twist.sign() * max(twist.abs() - pi, 0.0),
    start,
    end,
  }
}

fn Braid.point(self, top: Vector, hook: Vector, along: F64) -> Vector {
  if along < @start { return top.mix(@spiral(0.0), along / @start) }
  if along > @end { return @spiral(1.0).mix(hook, (along - @end) / (1.0 - @end)) }
  @spiral((along - @start) / max(@end - @start, 1e-9))
}

fn Braid.spiral(self, share: F64) -> Vector {
  angle = @first_angle + @angle * share
  (spine, right) = (@rigging.spine, @rigging.upper.direction)
  center = @rigging.top + spine * (@rigging.length * (@start + (@end - @start) * share))
  center + (right * angle.cos() + spine.cross(right) * angle.sin()) * braid_radius
}

pub fn length_of(points: [Vector]) -> F64 {
  var length = 0.0
  for i in 1..points.size { length += (points[i] - points[i - 1]).length() }
  length
}

// Cuts a line into this many pieces of equal length, and returns the cuts and both ends.
fn evenly_along(points: [Vector], pieces: Int) -> List<Vector> {
  spacing = length_of(points) / F64(pieces)
  var cuts: List<Vector> = [points[0]], covered = 0.0
  for i in 1..points.size {
    stretch = (points[i] - points[i - 1]).length()
    while cuts.size < pieces and F64(cuts.size) * spacing < covered + stretch {
      cuts.push(points[i - 1].mix(points[i], (F64(cuts.size) * spacing - covered) / stretch))
    }

    covered += stretch
  }

  cuts.push(points[points.size - 1])
  cuts
}
