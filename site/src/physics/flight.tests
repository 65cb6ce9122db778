import math { tau }
import vectors { vec3 }
import ./helpers { after_throw, changes, earned, flight_of, play, report_of, throw_level, wraps }
import ./playground { Playground }
import ./stunts { Stunt }

// Winds the seat to this many turns with the Twist grip, holds it still and lets go.
fn twist_and_let_go(edit playground: Playground, turns: F64) {
  playground.hold(:winding(turns * tau))
  playground.advance(7.0)
  playground.let_go(none)
}

// Carries the seat round the bar, between two angles forward from straight down.
fn carry(edit playground: Playground, from: Int, to: Int) {
  for degrees in from..=to by 5 {
    playground.hold(:carrying(frame.around_bar(0.0, F64(degrees).to_radians(), 1.2)))
    playground.advance(0.05)
  }

  playground.advance(0.5)
}

test "a throw's speed, height and changes are reported" {
  (weak, near, back) = (after_throw(6.0), after_throw(9.0), after_throw(-10.96))
  expect report_of(weak).speed == 60 and report_of(weak).highest == -38 and changes(weak) == (0, 0)
  expect report_of(near).speed == 90 and report_of(near).highest == 132 and changes(near) == (0, 0)
  expect report_of(back).speed == 110 and changes(back) == (-1, -1)
}

test "the speed is the seat's, which is no more than 16 m/s however hard the hand throws" {
  expect report_of(after_throw(30.0)).speed == 160
}

test "the fastest spin is reported, whichever way it turns" {
  (turns, spin) = each((6.0, 143), (10.0, 174), (-10.0, 174))
  var playground = Playground()
  twist_and_let_go(edit playground, turns)
  expect report_of(playground).fastest_spin == 0
  playground.advance(10.0)
  expect report_of(playground).fastest_spin == spin
}

test "there's no report until the seat is let go, and carrying it over isn't in it" {
  var playground = Playground()
  carry(edit playground, 0, 360)
  expect playground.flight is none
  playground.let_go(none)
  playground.advance(4.0)
  expect wraps(playground.swing) == (1, 1) and changes(playground) == (0, 0)
  expect report_of(playground).highest < -100
}

test "a report stays as it was once the pointer or Unwind has taken hold" {
  var playground = after_throw(11.0)
  report = report_of(playground)
  if each(false, true) {
    carry(edit playground, 0, 360)
  } else {
    play(edit playground, :unwind, 1.0)
  }

  expect wraps(playground.swing) != (1, 1) and report_of(playground) == report
}

// The seat reaches 1.86 m over the bar. A weak throw would rise 1.87 times that, and a hurl 3
// times.
test "each button but Unwind begins a throw as it lets go" {
  (stunt, speed, counts) = each(
    (Stunt.push, 18, (0, 0)),
    (Stunt.shove, 23, (0, 0)),
    (Stunt.wind_up, 0, (0, 0)),
    (Stunt.toss, 83, (0, 0)),
    (Stunt.hurl, 105, (1, 1)),
    (Stunt.hurl_crooked, 105, (1, 0)),
    (Stunt.hurl_back, 105, (-1, -1)),
  )
  var playground = Playground()
  play(edit playground, stunt, 4.0)
  expect report_of(playground).speed == speed and changes(playground) == counts
}

test "a push ends the throw that's in the air, and begins another" {
  var playground = after_throw(11.0)
  play(edit playground, :push, 1.0)
  expect wraps(playground.swing) == (1, 1) and changes(playground) == (0, 0)
}

test "a button that takes the seat from the pointer leaves the last report until it throws" {
  var playground = after_throw(6.0)
  report = report_of(playground)
  playground.hold(:carrying(vec3(0.0, 1.0, 0.0)))
  playground.perform(:hurl)
  playground.advance(0.5)
  expect report_of(playground) == report
}

test "any button makes the swing helped from the moment that it's pressed" {
  var playground = after_throw(6.0)
  expect not playground.is_helped
  playground.perform(Stunt.all[each(0..8)])
  expect playground.is_helped and not flight_of(playground).release.is_helped
}

test "a swing stays helped, though it's thrown back by hand, until Unwind has finished" {
  var playground = Playground()
  play(edit playground, :hurl, 60.0)
  expect flight_of(playground).release.is_helped
  throw_level(edit playground, -11.0)
  playground.advance(6.0)
  expect wraps(playground.swing) == (0, 0)
  expect playground.is_helped and flight_of(playground).release.is_helped
  play(edit playground, :unwind, 0.0)
  expect not playground.is_helped and flight_of(playground).release.is_helped
  throw_level(edit playground, 11.0)
  expect not flight_of(playground).release.is_helped
}

test "an Unwind that's interrupted leaves the swing helped, though its counts are back at 0" {
  var playground = after_throw(11.0)
  playground.perform(:unwind)
  while wraps(playground.swing) != (0, 0) { playground.advance(0.01) }
  throw_level(edit playground, 0.0)
  playground.advance(30.0)
  expect playground.is_helped and flight_of(playground).release.is_helped
}

expect earned(after_throw(6.0)) == []
expect earned(after_throw(9.6)) == [:over, :just_enough]
expect earned(after_throw(11.0)) == [:over]

// The report rounds these to 9.9 and 10.0.
expect earned(after_throw(9.94)) == [:over, :just_enough]
expect earned(after_throw(9.96)) == [:over]

test "So close is earned only once the seat has come down, and not if it's caught first" {
  var playground = Playground()
  throw_level(edit playground, 9.0)
  playground.advance(0.9)
  expect report_of(playground).highest == 132 and earned(playground) == []
  is_caught = each(false, true)
  if is_caught { playground.hold(:carrying(Swing {}.seat.position)) }
  playground.advance(3.0)
  expect earned(playground) == (if is_caught { [] } else { [Dare.so_close] })
}

// Holds the seat still behind the bar with its middle this high, and throws it forward along its
// arc. It hangs 1.95 m from bolts that are 2.493 m up, and is pulled a little further to be taut.
fn after_throw_from(height: F64, speed: F64) -> Playground {
  angle = ((2.493 - height) / 1.95).acos()
  var playground = Playground()
  playground.hold(:carrying(vec3(0.0, 2.493 - 1.96 * angle.cos(), 1.96 * angle.sin())))
  playground.advance(3.0)
  expect playground.swing.seat.position.y.is_near(height, 0.005)
  expect playground.swing.least_slack() < 0.001
  playground.let_go(vec3(0.0, -angle.sin(), -angle.cos()) * speed)
  playground.advance(6.0)
  playground
}

test "a throw from 96 cm up is a low start" {
  expect earned(after_throw_from(0.96, 9.0)) == [:so_close]
  expect earned(after_throw_from(0.96, 9.5)) == [:over, :just_enough]
}

test "a throw from 106 cm up isn't a low start" {
  near = after_throw_from(1.06, 9.0)
  expect report_of(near).highest > 100 and changes(near) == (0, 0) and earned(near) == []
  expect earned(after_throw_from(1.06, 9.5)) == [:over]
}

test "twice round and back again is four dares" {
  var playground = after_throw(13.5)
  expect changes(playground) == (2, 2) and earned(playground) == [:over, :twice_round]
  playground.advance(90.0)
  throw_level(edit playground, -14.0)
  playground.advance(6.0)
  expect changes(playground) == (-2, -2)
  expect earned(playground) == [:backward, :twice_round, :put_back]
}

test "a throw from the left takes one chain over, and is Lopsided" {
  var playground = Playground()
  playground.hold(:carrying(vec3(-0.5, 0.62, 0.0)))
  playground.advance(3.0)
  playground.let_go(frame.forward * 11.0)
  playground.advance(6.0)
  expect changes(playground) == (1, 0) and earned(playground) == [:lopsided]
}

test "a helped swing earns nothing, and earns again once Unwind has finished" {
  var playground = Playground()
  play(edit playground, :hurl, 60.0)
  expect changes(playground) == (1, 1) and earned(playground) == []
  throw_level(edit playground, -11.0)
  playground.advance(6.0)
  expect changes(playground) == (-1, -1) and earned(playground) == []
  play(edit playground, :unwind, 0.0)
  throw_level(edit playground, 11.0)
  playground.advance(6.0)
  expect earned(playground) == [:over]
}

test "ten turns are Dizzy, but not six, and not if Wind up did the first six" {
  (turns, is_wound_up, best) =
    each<(F64, Bool, Int?)>((6.0, false, none), (10.0, false, some(174)), (10.0, true, none))
  var playground = Playground()
  if is_wound_up { play(edit playground, :wind_up, 0.0) }
  twist_and_let_go(edit playground, turns)
  playground.advance(10.0)
  expect report_of(playground).fastest_spin == (if turns == 6.0 { 143 } else { 174 })
  expect flight_of(playground).earned.best(:dizzy) == best
  expect earned(playground).all(dare => dare == :dizzy)
}

test "a twisted seat that's let go with another grip isn't Dizzy" {
  var playground = Playground()
  twist_and_let_go(edit playground, 10.0)
  throw_level(edit playground, 0.0)
  playground.advance(10.0)
  expect report_of(playground).fastest_spin >= 160 and earned(playground) == []
}

test "carrying the seat over earns nothing, and nor does flicking it on from above the bar" {
  (degrees, velocity, counts) = each<(Int, frame.Vector?, (Int, Int))>(
    (360, none, (0, 0)),
    (165, some(frame.forward * -4.0), (1, 1)),
  )
  var playground = Playground()
  carry(edit playground, 0, degrees)
  playground.let_go(velocity)
  playground.advance(6.0)
  expect wraps(playground.swing) == (1, 1) and changes(playground) == counts
  expect earned(playground) == []
}

test "a throw gets the same report and dares at any frame rate" (speed: i8, is_twisted: Bool) {
  var start = Playground()
  if is_twisted {
    twist_and_let_go(edit start, F64(speed) / 12.0)
  } else {
    throw_level(edit start, F64(speed) / 8.0)
  }

  start.advance(0.001)
  flights = [1, 10, 144].map(rate => {
    var playground = copy start
    for _ in 0..3 * rate { playground.advance(1.0 / F64(rate)) }
    flight_of(playground)
  })

  expect flights[0] == flights[1] and flights[1] == flights[2]
}
