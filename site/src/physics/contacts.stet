// Keeps the seat out of the bar, the tower and the ground.
import vectors { vec3 }
import ./frame { Vector, half_gap }
import ./seat { Limit, Seat, half_depth, half_thickness, half_width, hook_rise }

// For collisions the seat is a cage of rods, which are too close together for the bar to get
// between.
const rod_radius = half_thickness
const rods: List<(Vector, Vector)> = cage()

// No part of the seat is as far as this from its middle.
const seat_reach = 0.4

// A contact is watched from this far off, which is more than the seat moves in a step.
const margin = 0.06

fn cage() -> List<(Vector, Vector)> {
  (x, z) = (half_width - rod_radius, half_depth - rod_radius)
  var found = List<(Vector, Vector)>()
  for edge in [-z, 0.0, z] { found.push((vec3(-x, 0.0, edge), vec3(x, 0.0, edge))) }
  for end in [-half_gap, half_gap] {
    for edge in [-z, z] {
      found.push((vec3(end, 0.0, edge), vec3(end, hook_rise, 0.0)))
    }
  }

  found
}

pub fn limits(seat: Seat) -> List<Limit> {
  var found = List<Limit>()
  if is_in_the_clear(seat.position) { return found }
  for rod in rods {
    (from, to) = (seat.point(rod.0), seat.point(rod.1))
    found.push(against_bar(seat, from, to))
    for end in [from, to] {
      found.push(touching(seat, end, frame.upward, end.y))
      found.push(touching(seat, end, frame.rightward, end.x - frame.tower_wall))
    }
  }

  found.retain(limit => limit.gap < margin)
  found
}

// Whether the seat has sunk further into something than a contact ever lets it.
pub fn is_buried(seat: Seat) -> Bool { limits(seat).any(limit => limit.gap < -0.01) }

// Whether the bar has been forced in among its rods, which then hold it there like a bead.
pub fn is_skewered(seat: Seat) -> Bool { limits(seat).any(limit => limit.gap < -0.03) }

fn is_in_the_clear(position: Vector) -> Bool {
  to_bar = (position - frame.nearest_on_bar(position)).length() - frame.bar_radius
  min(to_bar, min(position.y, position.x - frame.tower_wall)) > seat_reach + margin
}

fn against_bar(seat: Seat, from: Vector, to: Vector) -> Limit {
  point = nearest_to_bar(from, to)
  away = point - frame.nearest_on_bar(point)
  touching(seat, point, away.normalize() else frame.upward, away.length() - frame.bar_radius)
}

// The point of a rod that's nearest to the bar's axis, or to its free end if that's beyond it.
fn nearest_to_bar(from: Vector, to: Vector) -> Vector {
  beside = from.mix(to, nearest_share(frame.from_axis(from), frame.from_axis(to)))
  if beside.x <= frame.bar_end { return beside }
  end = vec3(frame.bar_end, frame.bar_height, 0.0)
  from.mix(to, nearest_share(from - end, to - end))
}

// How far along a line it comes nearest to the origin, from 0 to 1.
fn nearest_share(from: Vector, to: Vector) -> F64 {
  line = to - from
  (-from.dot(line) / max(line.length_squared(), 1e-12)).clamp(0.0, 1.0)
}

fn touching(seat: Seat, point: Vector, normal: Vector, distance: F64) -> Limit {
  Limit { gap: distance - rod_radius, push: normal, turn: (point - seat.position).cross(normal) }
}
