// The seat is a rigid plank, with a hook on a yoke above each end. Its mass is the unit of mass, so
// an impulse is a change in speed.
import vectors { vec3 }
import extra/space { Quat }
import ../rules/chains { Side }
import ./frame { Vector, half_gap, sign_of }

pub const half_width = 0.3
pub const half_depth = 0.115
pub const half_thickness = 0.024
pub const hook_rise = 0.15

const inertia = vec3(0.01, 0.031, 0.031)

const resting_height =
  frame.bar_height - frame.coil_radius - chains.to_meters(chains.chain_length) - hook_rise

pub data Seat {
  position: Vector = vec3(0.0, resting_height, 0.0),
  velocity: Vector = frame.zero,
  rotation: Quat<F64> = Quat.identity(),
  angular_momentum: Vector = frame.zero,
}

// Where a point of the seat is in the playground.
pub fn Seat.point(self, local: Vector) -> Vector { @position + @rotation.rotate(local) }

pub fn Seat.hook(self, side: Side) -> Vector { @point(local_hook(side)) }

pub fn local_hook(side: Side) -> Vector { vec3(sign_of(side) * half_gap, hook_rise, 0.0) }

pub fn Seat.spin(self) -> Vector { @spin_from(@angular_momentum) }

pub fn Seat.spin_from(self, angular_momentum: Vector) -> Vector {
  @rotation.rotate(@rotation.inverse().rotate(angular_momentum).over(inertia))
}

pub fn Seat.momentum_from(self, spin: Vector) -> Vector {
  @rotation.rotate(@rotation.inverse().rotate(spin).times(inertia))
}

pub fn Seat.set_spin(edit self, spin: Vector) { @angular_momentum = @momentum_from(spin) }

pub fn Seat.kinetic_energy(self) -> F64 {
  (@velocity.length_squared() + @spin().dot(@angular_momentum)) / 2.0
}

pub fn Seat.stop(edit self) {
  @velocity = frame.zero
  @angular_momentum = frame.zero
}

pub spec fn Seat.is_stopped(self) -> Bool {
  @velocity == frame.zero and @angular_momentum == frame.zero
}

pub fn Seat.coast(edit self, seconds: F64) {
  @position += @velocity * seconds
  turned = Quat.from_rotation_vector(@spin() * seconds).times(@rotation)
  @rotation = turned.normalize() else panic("the seat's spin isn't finite")
}

pub fn Seat.turned_round_bar(self, angle: F64) -> Seat {
  turn = Quat.from_rotation_vector(frame.rightward * angle)
  arm = frame.from_axis(@position)
  Seat { ..self, position: @position - arm + turn.rotate(arm), rotation: turn.times(@rotation) }
}

// Something that the seat can't move past, such as the end of a chain or the bar. `gap` is the room
// that's left, which grows by `push` for each meter moved and by `turn` for each radian turned.
pub data Limit { gap: F64, push: Vector, turn: Vector }

pub fn Seat.closing_speed(self, limit: Limit) -> F64 {
  -(limit.push.dot(@velocity) + limit.turn.dot(@spin()))
}

const solver_passes = 6
const bounciness = 0.25
const slowest_bounce = 1.0
const fastest_recovery = 0.8

// One limit while it's being solved for.
data Stop { limit: Limit, allowed_speed: F64, mass: F64, impulse: F64 = 0.0 }

// Changes the seat's motion as little as it can, so that it passes no limit in the coming step.
pub fn Seat.obey(edit self, limits: [Limit], seconds: F64) {
  var stops = limits.map(limit => @stop_for(limit, seconds))
  for _ in 0..solver_passes {
    for edit stop in stops {
      excess = @closing_speed(stop.limit) - stop.allowed_speed

      // A limit can only push, so a later pass takes back no more than the earlier ones gave.
      change = max(excess * stop.mass, -stop.impulse)
      stop.impulse += change
      @velocity += stop.limit.push * change
      @angular_momentum += stop.limit.turn * change
    }
  }
}

// How fast the seat will strike a limit in the coming step, or 0 if it does no more than lean on
// it.
pub fn Seat.impact(self, limit: Limit, seconds: F64) -> F64 {
  speed = @closing_speed(limit)
  if speed > slowest_bounce and speed * seconds > limit.gap { speed } else { 0.0 }
}

fn Seat.stop_for(self, limit: Limit, seconds: F64) -> Stop {
  impact = @impact(limit, seconds)
  allowed_speed = if impact > 0.0 {
    -bounciness * impact
  } else {
    max(limit.gap / seconds, -fastest_recovery)
  }

  give = limit.push.length_squared() + limit.turn.dot(@spin_from(limit.turn))
  Stop { limit, allowed_speed, mass: 1.0 / max(give, 0.01) }
}
