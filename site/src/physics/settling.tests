// What a swing does when it's left alone for minutes.
import random
import vectors { vec3 }
import ../rules/chains { Side }
import ./helpers { after_presses, can_be_kept, fastest_spin, kept_swing, play, wraps }
import ./playground { Playground }
import ./rough_play { wild_velocity }
import ./stunts { Stunt }

test "a twist runs out of a swing that's two wraps lopsided" {
  set_time_limit(120s)
  (hurls_back, counts, hanging) = each((0, (2, 0), [117, 180]), (2, (0, -2), [180, 117]))
  presses = List.filled(2, Stunt.hurl_crooked) + List.filled(hurls_back, Stunt.hurl_back)
  var playground = after_presses(presses + [:wind_up]).playground
  playground.advance(114.0)
  expect wraps(playground.swing) == counts
  for side in Side.all {
    lengths = playground.swing.chains.centimeters(side)
    expect lengths.twisted == 0 and (lengths.hanging - hanging[Int(side)]).abs() <= 1
  }
}

// Leaves a seat that has just been let go, and checks it at the times that README.md gives.
fn expect_to_settle(edit playground: Playground) {
  playground.advance(120.0)
  seat = playground.swing.seat
  is_jammed = (seat.position.y - 2.55).hypot(seat.position.z) <= 0.7
  expect is_jammed or Side.all.all(side => playground.swing.chains.centimeters(side).twisted == 0)
  playground.advance(60.0)
  counts = wraps(playground.swing)
  expect fastest_spin(edit playground, 20) <= 1.0 and wraps(playground.swing) == counts
}

test "on any counts, a swing that's wound up settles" {
  set_time_limit(120s)
  (left, right) = (each(-5..=5), each(-5..=5))
  if not can_be_kept(left, right) { return }
  var playground = Playground(swing: kept_swing(left, right))
  play(edit playground, :wind_up, 0.0)
  expect_to_settle(edit playground)
}

// Any counts are twisted by hand, and the seat is dropped or thrown. One that's let go at rest has
// no run-up, so it's the likeliest to stick.
fn expect_to_settle_after_twist(seed: u64) {
  var chance = random.new(seed)
  (left, right) = (chance.below(11) - 5, chance.below(11) - 5)
  if not can_be_kept(left, right) { return }
  var playground = Playground(swing: kept_swing(left, right))
  playground.hold(:winding(chance.float() * 100.0 - 50.0))
  playground.advance(4.0)
  velocity = wild_velocity(edit chance)
  playground.let_go(if chance.below(2) == 0 { none } else { velocity })
  expect_to_settle(edit playground)
}

test "on any counts, a swing settles after it's twisted by hand and dropped or thrown" (seed: u64) {
  set_time_limit(120s)
  expect_to_settle_after_twist(seed)
}

test "a seat that's jammed against the bar doesn't rattle there for ever" {
  set_time_limit(120s)
  expect_to_settle_after_twist(each(3253, 2651))
}

test "a level swing that's wound up reaches 140 rpm, and winds three and a half turns back" {
  var playground = Playground(), furthest = 0
  play(edit playground, :wind_up, 0.0)
  for _ in 0..100 {
    playground.advance(0.1)
    furthest = min(furthest, playground.swing.chains.twist.angle())
  }

  expect playground.flight?.report.fastest_spin is some(137..=143)
  expect (F64(furthest) / 360_000.0).is_near(-3.5, 0.15)
}

test "after one crooked hurl, the seat settles and stays still for ten minutes" {
  set_time_limit(120s)
  var playground = after_presses([:hurl_crooked]).playground
  playground.advance(174.0)
  expect fastest_spin(edit playground, 420) <= 1.0 and wraps(playground.swing) == (1, 0)
}

test "a swing that comes back at +4 and +3 never starts turning" {
  set_time_limit(120s)
  var playground = Playground(swing: kept_swing(4, 3))
  expect fastest_spin(edit playground, 600) <= 1.0 and wraps(playground.swing) == (4, 3)
}

test "on any counts, a swing that comes back and is never touched stays settled" {
  set_time_limit(120s)
  (left, right) = (each(-5..=5), each(0..=5))
  if not can_be_kept(left, right) { return }
  var playground = Playground(swing: kept_swing(left, right))
  expect_to_settle(edit playground)
}

test "a swing that has settled can be pushed, hurled, or caught and dropped" {
  set_time_limit(120s)
  var settled = after_presses([:hurl_crooked]).playground
  settled.advance(180.0)
  var pushed = copy settled, hurled = copy settled, dropped = copy settled
  play(edit pushed, :push, 0.5)
  expect (pushed.swing.seat.position - settled.swing.seat.position).length() > 0.5
  play(edit hurled, :hurl, 5.0)
  expect wraps(hurled.swing) == (2, 1)

  // However long it's held for, it falls when it's let go.
  dropped.hold(:carrying(vec3(0.0, 1.8, -0.5)))
  dropped.advance(160.0)
  dropped.let_go(none)
  dropped.advance(0.3)
  expect dropped.swing.seat.position.y < 1.4
}
