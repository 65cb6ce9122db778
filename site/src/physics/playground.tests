import ./helpers { after_presses, expect_full_length, fastest_spin, play, wraps }
import ./referee { expect_lawful_step }
import ./rough_play { after_rough_play }

// These two reach inside a Playground, so they can't be in helpers.tests.
pub fn step_lawfully(edit playground: Playground) {
  before = copy playground.swing
  _ = playground.step()
  expect_lawful_step(before, playground.swing)
}

pub fn steps_due(edit playground: Playground, seconds: F64) -> Size {
  (count, unspent) = whole_steps(playground.unspent_seconds + seconds)
  playground.unspent_seconds = unspent
  count
}

expect after_presses([:toss], pace: :paused(4.0)).counts == [(0, 0)]
expect after_presses([:hurl_back], pace: :paused(4.0)).counts == [(-1, -1)]
expect after_presses([:hurl_crooked], pace: :paused(4.0)).counts == [(1, 0)]
expect after_presses([:hurl, :hurl, :hurl_back], pace: :paused(4.0)).counts[2] == (1, 1)

test "Wind up puts in six turns, and a second press makes ten" {
  (presses, turns) = each((1, 6), (2, 10))
  wound = after_presses(List.filled(presses, Stunt.wind_up), pace: :paused(0.0)).playground
  expect wound.swing.chains.twist.turns == turns
}

// The braid goes up from the middle of the bolts, and holds the right chain in from the free end.
test "a crooked hurl takes both chains over when they're twisted together" {
  expect after_presses([:wind_up, :hurl_crooked], pace: :paused(2.0)).counts[1] == (1, 1)
}

test "each hurl makes one wrap, and the seat hangs shorter each time" {
  var playground = Playground(), height = 0.6
  for count in 1..=4 {
    play(edit playground, :hurl, 40.0)
    expect wraps(playground.swing) == (count, count)
    expect playground.swing.seat.position.y > height + 0.2
    height = playground.swing.seat.position.y
  }
}

test "a push adds to the swing whichever way it's going" {
  swing = after_presses([:push], pace: :paused(each(0.2, 1.4))).playground.swing
  var playground = Playground(swing: swing)
  play(edit playground, :push, 0.0)
  expect playground.swing.seat.velocity.length() > swing.seat.velocity.length() + 1.5
}

test "taking hold of the seat ends a stunt" {
  var playground = Playground()
  playground.perform(:hurl)
  playground.advance(0.5)
  playground.hold(:carrying(playground.swing.seat.position))
  playground.advance(1.0)
  playground.let_go(none)
  playground.advance(4.0)
  expect wraps(playground.swing) == (0, 0)
}

test "the swing moves the same at any frame rate" {
  var slow = Playground(), fast = Playground()
  slow.perform(:hurl)
  fast.perform(:hurl)
  slow.advance(0.001)
  fast.advance(0.001)
  for _ in 0..60 { slow.advance(1.0 / 20.0) }
  for _ in 0..432 { fast.advance(1.0 / 144.0) }
  expect slow.swing == fast.swing
}

// No real swing is known to defeat it, so this one is put back after every step.
test "an Unwind that gives up after a minute leaves the swing helped" {
  wedged = after_presses([:hurl], pace: :paused(4.0)).playground.swing
  var playground = Playground(swing: wedged), seconds = 0.0
  playground.perform(:unwind)
  while playground.performance is not none {
    _ = playground.step()
    playground.swing = wedged
    seconds += step_seconds
  }

  expect seconds.is_near(60.0, 0.01) and playground.is_helped
}

test "after straight hurls, the seat's wobble dies away" {
  var playground = Playground()
  for _ in 0..3 { play(edit playground, :hurl, 3.0) }
  playground.advance(4.0)
  expect fastest_spin(edit playground, 10) <= 47.0
}

test "however rough the play, every step keeps the rules" (seed: u64) {
  set_time_limit(120s)
  _ = after_rough_play(seed)
}

// In turn, the seat cartwheels, a chain goes round the free end, a hook darts past the axis beyond
// that end, the hooks come right up to the bar, and the seat is reeled in there.
test "a twist that leaps in one step doesn't gain or lose a turn" {
  _ = after_rough_play(each(730, 472, 5699, 1467, 7527))
}

test "a seat that's whipped round into its last wrap doesn't sink a hook into the bar" {
  var playground = after_rough_play(each(3706, 4732))
  expect_full_length(edit playground)
}
