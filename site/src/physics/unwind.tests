// Unwind's tests. A few that look at it from outside are elsewhere: playground.tests has it give up
// after a minute, flight.tests has it end the help, and the page's tests press its button. Many
// others end with `expect_full_length`, to show that their swing isn't stuck.
import math { tau }
import ./contacts
import ./helpers {
  Session, can_be_kept, carry_round, expect_full_length, hanging, hold, hung_with, kept_swing, play,
  run, wait, wrapped, wraps,
}
import ./playground { Playground }
import ./rough_play {
  after_far_play, after_play_beyond_end, after_rough_play, after_twisted_hauling, after_wild_throw,
  reloaded, tumbling_six_apart,
}
import ./stunts { Stunt }
import ./swing { Swing }

// Any counts.

test "Unwind frees every pair of counts that can come back" {
  set_time_limit(120s)
  (left, right) = (each(-5..=5), each(-5..=5))
  if not can_be_kept(left, right) { return }
  var playground = Playground(swing: kept_swing(left, right))
  wait(edit playground, 1.0)
  expect_full_length(edit playground)
}

test "Unwind frees any counts up to four, whether or not they're twisted" {
  set_time_limit(120s)
  (left, right) = (each(-4..=4), each(-4..=4))
  var swing = hung_with(left, right)
  hold(edit swing, :winding(each(-60.0, 0.0, 13.0)), 2.5)
  var playground = Playground(swing: swing)
  expect_full_length(edit playground)
}

type Wraps = Int where -3 <= it <= 3

test "Unwind frees any counts, after any twist and any throw" (
  left: Wraps,
  right: Wraps,
  twist: i8,
  seed: u64,
) {
  set_time_limit(120s)
  var swing = hung_with(left, right)
  hold(edit swing, :winding(F64(twist) / 3.0), 2.0)
  var playground = Playground(swing: after_wild_throw(swing, seed))
  expect_full_length(edit playground)
}

// Any play.

test "after any mischief, unwinding gives back all of the length" (moves: [(Stunt, u8); 5]) {
  set_time_limit(120s)
  var playground = Playground()
  for (stunt, pause) in moves { play(edit playground, stunt, F64(pause) / 100.0) }
  expect_full_length(edit playground)
}

test "a seat that's wound right up to the bar can be unwound" {
  var playground = Playground()
  play(edit playground, each(Stunt.hurl, Stunt.hurl_crooked, Stunt.wind_up), 3.0)
  for _ in 0..6 { play(edit playground, :hurl, 3.0) }
  expect_full_length(edit playground)
}

test "rough play that once wedged the seat against the bar can be unwound" {
  var playground = after_rough_play(each(138, 530, 902, 1522, 2334, 2562, 4868))
  expect_full_length(edit playground)
}

test "whatever is done beyond the end, every step keeps the rules, and Unwind frees the seat" (
  seed: u64,
) {
  set_time_limit(120s)
  var playground = after_play_beyond_end(seed)
  expect_full_length(edit playground)
}

// Twisted chains.

test "Unwind frees chains that have been twisted and hauled round in any way" (seed: u64) {
  set_time_limit(120s)
  var playground = after_twisted_hauling(seed)
  expect_full_length(edit playground)
}

test "a tight twist that's wedged under one chain's wraps can be unwound" {
  var playground = after_twisted_hauling(each(1827, 5814, 8763))
  expect_full_length(edit playground)
}

// Counts that are far apart.

// The left chain then has hardly enough length to let the right one back round the end of the bar.
// With the last two seeds, the first try at that fails.
test "chains that a wild throw has left five wraps apart can be unwound" {
  set_time_limit(120s)
  (left, seed) = each((4, 186), (4, 291), (4, 277), (-4, 17), (-4, 511), (4, 3499), (-4, 3938))
  var playground = Playground(swing: after_wild_throw(wrapped((left, 0)), u64(seed)))
  expect (wraps(playground.swing).0 - wraps(playground.swing).1).abs() == 5
  expect_full_length(edit playground)
}

// A wild throw leaves the counts at +5 and 0, and the seat is then carried back twice.
fn five_apart() -> Swing {
  var swing = after_wild_throw(wrapped((4, 0)), 186)
  run(edit swing, 3.0)
  for _ in 0..2 {
    carry_round(edit swing, -1.0, 0.0, radius: 0.55, follows_coils: true)
  }

  expect wraps(swing) == (3, -2)
  swing
}

test "chains that are five wraps apart and twisted can be unwound" {
  var swing = five_apart()
  hold(edit swing, :winding(-2.0 * tau), 3.0)
  var playground = Playground(swing: swing)
  expect_full_length(edit playground)
}

test "chains that a wild throw has left six wraps apart can be unwound" {
  set_time_limit(120s)
  (seed, counts) = each((112, (3, -3)), (291, (4, -2)))
  var playground = Playground(swing: after_wild_throw(five_apart(), u64(seed)))
  expect wraps(playground.swing) == counts
  expect_full_length(edit playground)
}

// The plank then holds the right hook too far out to go over.
test "counts that are six apart can be unwound when the seat has its back to the bar's end" {
  var playground = tumbling_six_apart(each(1648, 4297))
  expect_full_length(edit playground)
}

test "Unwind frees counts that are six apart, whichever way the seat is facing" (seed: u64) {
  set_time_limit(120s)
  var playground = tumbling_six_apart(seed)
  expect_full_length(edit playground)
}

test "however far apart the counts, any play leaves a swing that comes back and can be unwound" (
  seed: u64,
) {
  set_time_limit(120s)
  var playground = after_far_play(seed), returned = reloaded(playground)
  expect_full_length(edit playground)
  expect_full_length(edit returned)
}

test "a seat that has been forced onto the bar like a bead is slid off its end" {
  var session = Session(after_far_play(20475))
  expect contacts.is_skewered(session.playground.swing.seat)
  session.playground.perform(:unwind)
  session.wait(30.0)
  expect session.playground.swing.chains.is_unwound() and not session.playground.is_helped
}

// How long it takes. Its tugs free nearly any seat in the end, so only the time shows that one of
// its other moves has been lost.

fn expect_unwound_within(edit playground: Playground, seconds: F64) {
  playground.perform(:unwind)
  wait(edit playground, seconds)
  expect playground.performance is none and not playground.is_helped
  expect wraps(playground.swing) == (0, 0) and hanging(playground.swing) == [180, 180]
}

test "Unwind frees a kept swing in a few seconds" {
  (left, right, seconds) = each((1, 1, 2.0), (5, 5, 5.0), (3, -3, 6.0), (5, -4, 14.0))
  var playground = Playground(swing: kept_swing(left, right))
  expect_unwound_within(edit playground, seconds)
}

// Without that move it takes 29 seconds.
test "Unwind makes room for a twist that's wedged under four wraps" {
  set_time_limit(120s)
  var playground = Playground(swing: kept_swing(4, 4))
  playground.perform(:wind_up)
  playground.advance(60.0)
  expect playground.swing.chains.twist.turns != 0
  expect_unwound_within(edit playground, 11.0)
}

// Without that move each takes 25 seconds or more.
test "Unwind straightens a seat whose right hook keeps catching the end of the bar" {
  set_time_limit(120s)
  var playground = after_far_play(each(120, 576, 600, 1249))
  expect_unwound_within(edit playground, 14.0)
}

// When it lets go.

test "unwinding doesn't stop early, when the seat is still for a moment at the top of a swing" {
  var playground = Playground()
  for _ in 0..5 { play(edit playground, :push, 0.0) }
  expect_full_length(edit playground)
}

test "unwinding doesn't stop early, when the seat is still for a moment while tipped or bouncing" {
  var tipped = Playground(), bouncing = after_rough_play(1458)
  for pause in [1.84, 1.84, 1.84, 1.82, 1.84] { play(edit tipped, :push, pause) }
  expect_full_length(edit tipped)
  expect_full_length(edit bouncing)
}
