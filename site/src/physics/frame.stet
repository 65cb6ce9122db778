// The fixed parts of the swing. Lengths are in meters. x runs along the bar toward its free end,
// y is up from the ground, and the swing faces the way in which z falls.
import math { tau }
import vectors { Vec3, vec3 }
import ../rules/chains { Side }
import ../rules/winding { Place, Spot }

pub type Vector = Vec3<F64>

pub const zero = vec3(0.0, 0.0, 0.0)
pub const rightward = vec3(1.0, 0.0, 0.0)
pub const upward = vec3(0.0, 1.0, 0.0)
pub const forward = vec3(0.0, 0.0, -1.0)

pub const bar_height = 2.55
pub const bar_radius = 0.044

// The bar sticks out from a tower, and its other end is free. If both ends were held, the chains
// and the seat would make a closed loop, and one chain could never stay wrapped without the other.
pub const tower_wall = -2.15
pub const bar_end = 0.33

// How far the middle of a wrapped chain lies from the middle of the bar.
pub const coil_radius = chains.to_meters(chains.length_per_wrap) / tau

// Each wrap lies this much nearer the tower than the one before.
const coil_pitch = 0.055

// Half the distance between the chains.
pub const half_gap = 0.25

// A chain misses the bar if it has passed the free end by the time that it's this far from the
// axis.
const catching_radius = 0.35

pub fn sign_of(side: Side) -> F64 {
  if side == :left { -1.0 } else { 1.0 }
}

pub fn radians(angle: Int) -> F64 {
  claim if -1.0 < result < 1.0 { angle.abs() < winding.quarter_turn }

  F64(angle) * tau / F64(winding.full_turn)
}

pub fn place_of(point: Vector) -> Place { Place.of(-point.z, point.y - bar_height) }

pub fn spot_of(point: Vector) -> Spot { Spot.of(place_of(point), point.x - bar_end) }

pub fn from_axis(point: Vector) -> Vector { vec3(0.0, point.y - bar_height, point.z) }

// The point at this distance from the bar's axis, and at this angle forward from straight down.
pub fn around_bar(x: F64, angle: F64, radius: F64) -> Vector {
  vec3(x, bar_height - radius * angle.cos(), -radius * angle.sin())
}

// Where a chain is, this far round the bar from the bolt that holds it underneath.
pub fn coil_point(side: Side, angle: F64) -> Vector {
  around_bar(sign_of(side) * half_gap - coil_pitch * angle.abs() / tau, angle, coil_radius)
}

pub fn nearest_on_bar(point: Vector) -> Vector { vec3(min(point.x, bar_end), bar_height, 0.0) }

pub fn is_outside_bar(point: Vector) -> Bool {
  (point - nearest_on_bar(point)).length() > bar_radius
}

// Whether a chain that runs straight from its bolt to this point is clear of the bar's free end.
pub fn leans_past_end(side: Side, point: Vector) -> Bool {
  claim if is_alongside_bar(point) { not result }

  coil_point(side, 0.0).mix(point, catching_share(point)).x > bar_end
}

// The share of the way from the bar to a point at which the catching radius is reached.
pub fn catching_share(point: Vector) -> F64 {
  catching_radius / max(from_axis(point).length(), catching_radius)
}

pub spec fn is_alongside_bar(point: Vector) -> Bool {
  -100.0 <= point.x < 0.329_999 and point.y.abs() <= 100.0 and point.z.abs() <= 100.0
}

// The part of a vector that's at right angles to a unit direction.
pub fn across(vector: Vector, direction: Vector) -> Vector {
  vector - direction * vector.dot(direction)
}

pub fn limited(vector: Vector, length: F64) -> Vector {
  if vector.length() > length { vector * (length / vector.length()) } else { vector }
}
