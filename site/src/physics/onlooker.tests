// A slow onlooker, who films each throw and then works out its report and dares from the film, by
// the ticket's words. It shares no code with flight.stet or dares.stet.
import math { pi }
import random
import vectors { vec3 }
import ../rules/dares { Dare }
import ./frame
import ./hand { Hand }
import ./helpers { changes, flight_of, wraps }
import ./playground { Playground }
import ./rough_play { wild_goal, within }
import ./stunts { Stunt }
import ./swing { Swing, step_seconds }

// The counts take heights to a hundredth of a millimeter.
fn is_below_bar(swing: Swing) -> Bool {
  max(swing.seat.hook(:left).y, swing.seat.hook(:right).y) <= 2.549_995
}

fn expect_as_filmed(playground: Playground, film: [Swing], is_helped: Bool, is_twist_grip: Bool) {
  (start, flight) = (film[0], flight_of(playground))
  from = wraps(start)
  speed = (start.seat.velocity.length() * 10.0).round()
  is_low_start = from == (0, 0) and start.seat.position.y < 1.0
  var highest = -1000.0, spin = 0.0, change = (0, 0), earned = Map<Dare, F64>()
  for i, swing in film {
    highest = max(highest, (swing.seat.position.y * 100.0 - 255.0).round())
    spin = max(spin, (swing.twist_speed().abs() * 30.0 / pi).round())
    change = (wraps(swing).0 - from.0, wraps(swing).1 - from.1)
    if i == 0 or is_helped or not is_below_bar(start) or not is_below_bar(swing) { continue }
    (left, right) = change
    changed = [left, right].count(by => by != 0)
    if left >= 1 and right >= 1 { earned[:over] = 0.0 }
    if left <= -1 and right <= -1 { earned[:backward] = 0.0 }
    if (left >= 2 and right >= 2) or (left <= -2 and right <= -2) { earned[:twice_round] = 0.0 }
    if changed == 1 { earned[:lopsided] = 0.0 }
    if from.0.abs() >= 2 and from.1.abs() >= 2 and wraps(swing) == (0, 0) {
      earned[:put_back] = 0.0
    }

    if is_low_start and highest >= 100.0 and changed == 0 { earned[:so_close] = highest }
    if is_low_start and speed < 100.0 and changed == 2 { earned[:just_enough] = speed }
    if is_twist_grip and spin >= 160.0 { earned[:dizzy] = spin }
  }

  report = flight.report
  expect (F64(report.speed), F64(report.highest), F64(report.fastest_spin))
    == (speed, highest, spin)
  expect changes(playground) == change
  for dare in Dare.all {
    expect flight.earned.best(dare).map(best => F64(best)) == earned.get(dare)
  }
}

// Holds the seat in some way, and returns whether that's by the Twist grip.
fn take_hold(edit playground: Playground, edit chance: random.Rng) -> Bool {
  anywhere = wild_goal(edit chance)
  hand: Hand = match chance.below(6) {
    0 => :winding(chance.float() * 160.0 - 80.0)
    1 => :dragging(anywhere, :left)
    2 => :carrying(anywhere)
    else => :carrying(frame.zero)
  }

  playground.hold(hand)
  playground.advance(if hand is :winding(_) { 5.0 } else { 1.0 })
  hand is :winding(_)
}

test "in any play, each throw by hand gets the report and the dares that its film shows" (
  seed: u64,
) {
  set_time_limit(120s)
  var chance = random.new(seed), playground = Playground(), is_helped = false
  for _ in 0..4 {
    if chance.below(8) == 0 {
      stunt = Stunt.all[chance.below(8)]
      playground.perform(stunt)
      playground.advance(chance.float() * 8.0)
      is_helped = stunt != :unwind or playground.performance is not none
    }

    is_twist_grip = take_hold(edit playground, edit chance)
    velocity = within(edit chance, vec3(3.0, 3.0, 16.0))
    playground.let_go(if is_twist_grip { none } else { velocity })
    var film: List<Swing> = [playground.swing]
    for _ in 0..chance.below(2400) {
      playground.advance(step_seconds)
      film.push(playground.swing)
    }

    // Whatever is done once it's caught isn't a part of that throw.
    _ = take_hold(edit playground, edit chance)
    expect_as_filmed(playground, film, is_helped, is_twist_grip)
  }
}
