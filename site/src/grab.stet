// Turns a pointer's moves on the canvas into what a hand does in three dimensions.
import ./physics/frame { Vector }
import ./physics/hand { Hand, within_twist_limit }
import ./physics/swing { Swing }
import ./picture/camera { Lens, Pixel }
import ./rules/chains { Side }

pub table Grip | label: Str | advice: Str {
  throw        | "Throw"    | "Drag the seat, and let go with a flick. A hard one goes over the bar."
  shove        | "Shove"    | "Drag the seat by one end, and it goes sideways and crooked."
  twist        | "Twist"    | "Hold the seat and stir round it in circles. Then let go."
}

// The seat can be caught from this far off, in meters, and in pixels when it's drawn small.
const catching_reach = 0.5
const least_catching_pixels = 48.0

// Nearer the seat than this, in pixels, circling counts for less, since its angle is mostly jitter.
const stirring_radius = 30.0

// A pointer is much easier to fling than a seat, so only a share of its speed past this one counts.
const easy_speed = 7.0
const hard_share = 0.5

pub fn is_on_seat(swing: Swing, lens: Lens, pointer: Pixel) -> Bool {
  reach = max(catching_reach * lens.scale_at(swing.seat.position), least_catching_pixels)
  (lens.project(swing.seat.position) - pointer).length() <= reach
}

pub type Grab {
  pub readonly grip: Grip,
  pub readonly pointer: Pixel,
  pub readonly is_sideways: Bool = false,
  // From the pointer to the seat's middle, so that the seat doesn't jump when it's caught.
  shift: Pixel,
  goal: Vector,
  end: Side,
  angle: F64,
}

pub fn Grab.new(grip: Grip, swing: Swing, lens: Lens, pointer: Pixel) -> Grab {
  middle = lens.project(swing.seat.position)
  to_right_end = lens.project(swing.seat.point(frame.rightward * 0.1)) - middle
  Grab {
    grip,
    pointer,
    shift: middle - pointer,
    goal: swing.seat.position,
    end: if to_right_end.dot(pointer - middle) < 0.0 { :left } else { :right },
    angle: frame.radians(swing.chains.twist.angle()),
  }
}

pub fn Grab.hand(self) -> Hand {
  match @grip {
    :throw => :carrying(@goal)
    :shove => :dragging(@goal, @end)
    :twist => :winding(@angle)
  }
}

// With `is_sideways` the seat slides along the bar, unless it's being twisted.
pub fn Grab.move(edit self, swing: Swing, lens: Lens, pointer: Pixel, is_sideways: Bool = false) {
  @is_sideways = is_sideways
  if @grip == :twist {
    @stir(swing, @pointer - lens.project(swing.seat.position), pointer - @pointer)
  } else {
    @goal = lens.unproject(pointer + @shift, @goal, @plane(lens))
  }

  @pointer = pointer
}

// A throw stays in the plane that a swing is meant to move in. A shove stays flat to the screen,
// which cuts across that.
fn Grab.plane(self, lens: Lens) -> Vector {
  if @is_sideways { frame.forward } else if @grip == :throw { frame.rightward } else { lens.back }
}

fn Grab.stir(edit self, swing: Swing, from: Pixel, step: Pixel) {
  to = from + step
  weight = min(min(from.length(), to.length()) / stirring_radius, 1.0)
  @angle = within_twist_limit(swing, @angle + from.cross(to).atan2(from.dot(to)) * weight)
}

// The velocity of a throw that ends with the pointer moving this fast, in pixels a second.
pub fn Grab.throw_velocity(self, swing: Swing, lens: Lens, speed: Pixel) -> Vector? {
  if @grip == :twist { return none }
  moment = 0.001
  (position, plane) = (swing.seat.position, @plane(lens))

  // Where the plane is seen edge on, the seat's own pixel doesn't lead back to it.
  pixel = lens.project(position)
  now = lens.unproject(pixel, position, plane)
  velocity = (lens.unproject(pixel + speed * moment, position, plane) - now) / moment
  frame.limited(velocity, easy_speed + (velocity.length() - easy_speed).abs() * hard_share)
}
