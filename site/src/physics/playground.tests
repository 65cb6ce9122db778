import random
import ./helpers { after_presses, expect_full_length, fastest_spin, play, wait, wraps }
import ./referee { expect_lawful_step }
import ./rough_play { wild_goal, wild_velocity }

// These two reach inside a Playground, so they can't be in helpers.tests.
pub fn step_lawfully(edit playground: Playground) {
  before = copy playground.swing
  _ = playground.step()
  expect_lawful_step(before, playground.swing)
}

pub fn steps_due(edit playground: Playground, seconds: F64) -> Size {
  (count, unspent) = whole_steps(playground.unspent_seconds + seconds)
  playground.unspent_seconds = unspent
  count
}

expect after_presses([:toss], pace: :paused(4.0)).counts == [(0, 0)]
expect after_presses([:hurl_back], pace: :paused(4.0)).counts == [(-1, -1)]
expect after_presses([:hurl_crooked], pace: :paused(4.0)).counts == [(1, 0)]
expect after_presses([:hurl, :hurl, :hurl_back], pace: :paused(4.0)).counts[2] == (1, 1)

test "Wind up puts in six turns, and a second press makes ten" {
  (presses, turns) = each((1, 6), (2, 10))
  wound = after_presses(List.filled(presses, Stunt.wind_up), pace: :paused(0.0)).playground
  expect wound.swing.chains.twist.turns == turns
}

// The braid goes up from the middle of the bolts, and holds the right chain in from the free end.
test "a crooked hurl takes both chains over when they're twisted together" {
  expect after_presses([:wind_up, :hurl_crooked], pace: :paused(2.0)).counts[1] == (1, 1)
}

test "each hurl makes one wrap, and the seat hangs shorter each time" {
  var playground = Playground(), height = 0.6
  for count in 1..=4 {
    play(edit playground, :hurl, 40.0)
    expect wraps(playground.swing) == (count, count)
    expect playground.swing.seat.position.y > height + 0.2
    height = playground.swing.seat.position.y
  }
}

test "a push adds to the swing whichever way it's going" {
  swing = after_presses([:push], pace: :paused(each(0.2, 1.4))).playground.swing
  var playground = Playground(swing: swing)
  play(edit playground, :push, 0.0)
  expect playground.swing.seat.velocity.length() > swing.seat.velocity.length() + 1.5
}

test "taking hold of the seat ends a stunt" {
  var playground = Playground()
  playground.perform(:hurl)
  playground.advance(0.5)
  playground.hold(:carrying(playground.swing.seat.position))
  playground.advance(1.0)
  playground.let_go(none)
  playground.advance(4.0)
  expect wraps(playground.swing) == (0, 0)
}

test "the swing moves the same at any frame rate" {
  var slow = Playground(), fast = Playground()
  slow.perform(:hurl)
  fast.perform(:hurl)
  slow.advance(0.001)
  fast.advance(0.001)
  for _ in 0..60 { slow.advance(1.0 / 20.0) }
  for _ in 0..432 { fast.advance(1.0 / 144.0) }
  expect slow.swing == fast.swing
}

test "after any mischief, unwinding gives back all of the length" (moves: [(Stunt, u8); 5]) {
  set_time_limit(120s)
  var playground = Playground()
  for (stunt, pause) in moves { play(edit playground, stunt, F64(pause) / 100.0) }
  expect_full_length(edit playground)
}

test "a seat that's wound right up to the bar can be unwound" {
  var playground = Playground()
  play(edit playground, each(Stunt.hurl, Stunt.hurl_crooked, Stunt.wind_up), 3.0)
  for _ in 0..6 { play(edit playground, :hurl, 3.0) }
  expect_full_length(edit playground)
}

test "unwinding doesn't stop early, when the seat is still for a moment at the top of a swing" {
  var playground = Playground()
  for _ in 0..5 { play(edit playground, :push, 0.0) }
  expect_full_length(edit playground)
}

test "unwinding doesn't stop early, when the seat is still for a moment while tipped or bouncing" {
  var tipped = Playground(), bouncing = after_rough_play(1458)
  for pause in [1.84, 1.84, 1.84, 1.82, 1.84] { play(edit tipped, :push, pause) }
  expect_full_length(edit tipped)
  expect_full_length(edit bouncing)
}

// No real swing is known to defeat it, so this one is put back after every step.
test "an Unwind that gives up after a minute leaves the swing helped" {
  wedged = after_presses([:hurl], pace: :paused(4.0)).playground.swing
  var playground = Playground(swing: wedged), seconds = 0.0
  playground.perform(:unwind)
  while playground.performance is not none {
    _ = playground.step()
    playground.swing = wedged
    seconds += step_seconds
  }

  expect seconds.is_near(60.0, 0.01) and playground.is_helped
}

test "after straight hurls, the seat's wobble dies away" {
  var playground = Playground()
  for _ in 0..3 { play(edit playground, :hurl, 3.0) }
  playground.advance(4.0)
  expect fastest_spin(edit playground, 10) <= 47.0
}

// Up to nine stunts and wild throws, one after another.
pub fn after_rough_play(seed: u64) -> Playground {
  var chance = random.new(seed), playground = Playground()
  for _ in 0..=chance.below(9) {
    if chance.below(3) == 0 {
      playground.perform(Stunt.all[chance.below(7)])
    } else {
      playground.hold(:carrying(wild_goal(edit chance)))
      wait(edit playground, 0.5, keeps_remainder: true)
      playground.let_go(wild_velocity(edit chance))
    }

    wait(edit playground, chance.float() * 4.0, keeps_remainder: true)
  }

  playground
}

test "however rough the play, every step keeps the rules" (seed: u64) {
  set_time_limit(120s)
  _ = after_rough_play(seed)
}

// In turn, the seat cartwheels, a chain goes round the free end, a hook darts past the axis beyond
// that end, the hooks come right up to the bar, and the seat is reeled in there.
test "a twist that leaps in one step doesn't gain or lose a turn" {
  _ = after_rough_play(each(730, 472, 5699, 1467, 7527))
}

test "a seat that's whipped round into its last wrap doesn't sink a hook into the bar" {
  var playground = after_rough_play(each(3706, 4732))
  expect_full_length(edit playground)
}

test "rough play that once wedged the seat against the bar can be unwound" {
  var playground = after_rough_play(each(138, 530, 902, 1522, 2334, 2562, 4868))
  expect_full_length(edit playground)
}

// These depend on just how the buttons throw, so look for new ones when that changes.
test "rough play that wedges the seat without the chains' bunching or a shake can be unwound" {
  var playground = after_rough_play(each(9588, 1911, 3108, 3701, 3766))
  expect_full_length(edit playground)
}

test "a seat that snags against the bar shakes itself loose, without a hand" {
  var playground = after_rough_play(each(1502, 1911, 3108, 3701, 5211, 1570, 3883, 4487))
  wait(edit playground, 3.0, keeps_remainder: true)
  expect playground.swing.least_slack() > -0.003
}
