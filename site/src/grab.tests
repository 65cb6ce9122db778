import math { tau }
import vectors { vec2, vec3 }
import ./picture/camera { Camera }

fn seat_pixel() -> Pixel { Camera {}.lens().project(Swing {}.seat.position) }

fn dragged(grip: Grip, by: Pixel, is_sideways: Bool = false) -> Grab {
  (swing, lens, start) = (Swing {}, Camera {}.lens(), seat_pixel() + vec2(12.0, -5.0))
  var grab = Grab(grip, swing, lens, start)
  grab.move(swing, lens, start + by, is_sideways: is_sideways)
  grab
}

expect is_on_seat(Swing {}, Camera {}.lens(), seat_pixel() + vec2(40.0, 0.0))
expect not is_on_seat(Swing {}, Camera {}.lens(), seat_pixel() + vec2(90.0, 0.0))

test "the seat doesn't jump to a pointer that catches it off center" {
  expect (dragged(:throw, vec2(0.0, 0.0)).goal - Swing {}.seat.position).length() < 1e-9
}

test "a drag to the right goes forward, or crooked, or along the bar" {
  right = vec2(80.0, 0.0)
  (thrown, shoved) = (dragged(:throw, right).goal, dragged(:shove, right).goal)
  slid = dragged(:throw, right, is_sideways: true).goal
  expect thrown.x.abs() < 1e-9 and thrown.z < -0.5
  expect shoved.x > 0.3 and shoved.z < -0.3
  expect slid.x > 0.5 and slid.z.abs() < 1e-9
}

test "each clockwise circle round the seat winds it by one turn" {
  (swing, lens) = (Swing {}, Camera {}.lens())
  var grab = Grab(:twist, swing, lens, seat_pixel() + vec2(40.0, 0.0))
  for step in 1..=36 {
    angle = F64(step) * tau / 12.0
    grab.move(swing, lens, seat_pixel() + vec2(angle.cos(), angle.sin()) * 40.0)
  }

  expect grab.angle.is_near(3.0 * tau, 1e-9)
}

test "a flick with Shift throws the seat along the bar" {
  grab = dragged(:throw, vec2(20.0, 0.0), is_sideways: true)
  velocity = grab.throw_velocity(Swing {}, Camera {}.lens(), vec2(400.0, 0.0)) else frame.zero
  expect velocity.x > 2.0 and velocity.z.abs() < 1e-6
}

test "a flick sends the seat on as the hand was taking it, in any grip, place and view" (
  place: (i8, u8, i8),
  flick: (i8, i8),
  turn: i8,
) {
  (grip, is_sideways) = (each(Grip.throw, Grip.shove), each(false, true))
  var camera = Camera {}, swing = Swing {}
  camera.orbit(F64(turn) * 2.0)
  swing.seat.position = vec3(F64(place.0) / 64.0, F64(place.1) / 60.0, F64(place.2) / 64.0)
  (lens, speed) = (camera.lens(), vec2(F64(flick.0), F64(flick.1)) / 4.0)
  pointer = lens.project(swing.seat.position)
  var grab = Grab(grip, swing, lens, pointer)
  grab.move(swing, lens, pointer, is_sideways: is_sideways)
  before = copy grab.goal
  grab.move(swing, lens, pointer + speed * 0.001, is_sideways: is_sideways)
  velocity = grab.throw_velocity(swing, lens, speed) else frame.zero
  expect (velocity - (grab.goal - before) / 0.001).length() < 1e-6
}
