import random
import extra/space { Quat }
import ../rules/chains { Side }
import ./helpers {
  after_presses, expect_full_length, hanging, hold, is_below_bar, play, run, shows_twist, wait,
  wrapped, wraps,
}
import ./playground { Playground, step_lawfully }
import ./rough_play { after_rough_play, after_wild_throw, within }
import ./seat { Seat }
import ./referee { expect_lawful_step }

fn times(count: Int, stunt: Stunt) -> List<Stunt> { List.filled(count, stunt) }

test "Hurl back takes three wraps off one by one, and then wraps the other way" {
  counts = after_presses(times(3, :hurl) + times(4, :hurl_back)).counts
  expect counts[2..] == [(3, 3), (2, 2), (1, 1), (0, 0), (-1, -1)]
}

test "Hurl takes off one of three backward wraps" {
  expect after_presses(times(3, :hurl_back) + [:hurl]).counts[2..] == [(-3, -3), (-2, -2)]
}

test "a lopsided swing goes over whole, either way" {
  expect after_presses([:hurl_crooked, :hurl_back, :hurl]).counts == [(1, 0), (0, -1), (1, 0)]
  expect after_presses([:hurl_crooked, :hurl_crooked, :hurl, :hurl_back]).counts
    == [(1, 0), (2, 0), (3, 1), (2, 0)]
}

test "a weak throw doesn't get a short swing over, whether it's swinging or at rest" {
  set_time_limit(120s)
  var playground = Playground()
  for _ in 0..4 { play(edit playground, :hurl, 5.3) }
  playground.advance(each(0.0, 90.0))
  play(edit playground, :toss, 5.3)
  expect wraps(playground.swing) == (4, 4)
}

test "Hurl crooked gets the left chain over on a wrapped swing" {
  expect after_presses(times(3, :hurl_crooked)).counts[2] is (3, 0) | (3, 1)
  expect after_presses(times(4, :hurl_back) + [:hurl_crooked]).counts[4] is (-3, -4) | (-3, -3)
}

test "the chains run out at five wraps, and Hurl back gives all of their length back" {
  set_time_limit(120s)
  var playground = Playground()
  for count in [1, 2, 3, 4, 5, 5] {
    play(edit playground, :hurl, 5.3)
    expect wraps(playground.swing) == (count, count)
  }

  for count in [4, 3, 2, 1, 0] {
    play(edit playground, :hurl_back, 5.3)
    expect wraps(playground.swing) == (count, count)
  }

  playground.advance(60.0)
  expect playground.swing.chains.centimeters(:left).hanging == 180
  expect playground.swing.chains.centimeters(:right).hanging == 180
}

const throws: List<Stunt> = [:toss, :hurl, :hurl_crooked, :hurl_back]

// Every pair of counts that the buttons make a promise for.
const promised_counts: List<(Int, Int)> = count_pairs()

fn count_pairs() -> List<(Int, Int)> {
  var pairs = List<(Int, Int)>()
  for left in -5..=5 {
    for right in max(left - 2, -5)..=min(left + 2, 5) { pairs.push((left, right)) }
  }

  pairs
}

expect promised_counts.size == 49

// What each chain did, in order: 1 for a pass over the bar forward, and -1 for one backward.
data Passes { left: List<Int> = [], right: List<Int> = [] }

fn allowed_passes(stunt: Stunt, counts: (Int, Int)) -> List<Passes> {
  (left, right) = counts
  match stunt {
    :hurl if left < 5 and right < 5 => [Passes { left: [1], right: [1] }]
    :hurl_back if left > -5 and right > -5 => [Passes { left: [-1], right: [-1] }]
    :hurl_crooked if counts is (0, 0) | (1, 0) => [Passes { left: [1] }]
    :hurl_crooked if left < 0 and right == 0 => [
      Passes { left: [1] },
      Passes { left: [1], right: [1] },
    ]
    :hurl_crooked if left < 5 and right < 5 => [Passes { left: [1], right: [1] }]
    else => [Passes {}]
  }
}

// Presses a button and watches every step for six seconds. The hand has to let go in that time, and
// before either chain goes over.
fn expect_kept_promise(swing: Swing, stunt: Stunt) {
  var playground = Playground(swing: swing), passes = Passes {}
  playground.perform(stunt)
  for _ in 0..6 * 480 {
    before = copy playground.swing
    playground.advance(step_seconds)
    expect_lawful_step(before, playground.swing)
    (from, to) = (wraps(before), wraps(playground.swing))
    if to.0 != from.0 { passes.left.push(to.0 - from.0) }
    if to.1 != from.1 { passes.right.push(to.1 - from.1) }
    expect from == to or playground.hand is none
  }

  expect playground.performance is none
  expect allowed_passes(stunt, wraps(swing)).has(passes)
  expect (wraps(playground.swing).0 - wraps(playground.swing).1).abs() <= 2
}

test "each throw button does what it says, at every pair of counts" {
  set_time_limit(120s)
  var swing = wrapped(each(promised_counts))
  for pause in [0.5, 20.0] {
    run(edit swing, pause)
    for stunt in throws { expect_kept_promise(swing, stunt) }
  }
}

test "a seat that's spinning through straight is thrown untwisted" {
  set_time_limit(120s)
  var swing = wrapped(each((0, 0), (3, 3)))
  hold(edit swing, :winding(each(-20.0, 20.0)), 3.0)
  while shows_twist(swing) { _ = swing.step() }
  run(edit swing, each(0.0, 0.5))
  expect not shows_twist(swing)
  for stunt in throws { expect_kept_promise(swing, stunt) }
}

test "a seat that's turned just over half round is thrown untwisted" {
  var swing = wrapped(each((0, 0), (3, 3)))
  hold(edit swing, :winding(3.4), 1.5)
  expect not shows_twist(swing)
  for stunt in throws { expect_kept_promise(swing, stunt) }
}

// A seat has come down if it's below the bar, and wouldn't go over if it were left alone.
fn is_promised(swing: Swing) -> Bool {
  var later = copy swing
  for _ in 0..2 * 480 {
    _ = later.step()
    if wraps(later) != wraps(swing) { return false }
  }

  (left, right) = wraps(swing)
  is_below_bar(swing) and not shows_twist(swing) and (left - right).abs() <= 2
}

test "however the seat is turning and swinging, each throw button does what it says" (seed: u64) {
  set_time_limit(120s)
  var chance = random.new(seed)
  var swing = wrapped(promised_counts[chance.below(promised_counts.size)])
  hold(edit swing, :winding(chance.float() * 16.0 - 8.0), 1.0)
  swing.seat.velocity = within(edit chance, vec3(3.0, 3.0, 4.0)) * (swing.reach() / 2.0)
  swing.seat.set_spin(within(edit chance, vec3(20.0, 10.0, 10.0)))
  run(edit swing, chance.float())
  for _ in 0..600 {
    if not shows_twist(swing) and is_below_bar(swing) { break }
    run(edit swing, 0.05)
  }

  if is_promised(swing) {
    for stunt in throws { expect_kept_promise(swing, stunt) }
  }
}

// Clockwise is positive.
test "Wind up adds six turns to a twist, whichever way that goes" {
  direction = each(-1.0, 1.0)
  var playground = Playground()
  playground.hold(:winding(2.0 * tau * direction))
  wait(edit playground, 3.0)
  play(edit playground, :wind_up, 0.0)
  expect (F64(playground.swing.chains.twist.angle()) / 360_000.0).is_near(8.0 * direction, 0.05)
  expect hanging(playground.swing).all(length => length is 127..=129)
}

test "a throw doesn't undo a wind-up, or wait for it" {
  var playground = Playground()
  play(edit playground, :wind_up, 0.0)
  playground.perform(:hurl)
  playground.advance(0.75)
  expect playground.performance is none and playground.swing.chains.twist.turns == 6
}

// Whatever comes of it, the hand has to let go within four seconds, and with the seat flying.
fn expect_thrown(swing: Swing, stunt: Stunt) {
  var playground = Playground(swing: swing)
  playground.perform(stunt)
  for _ in 0..=4 * 480 {
    if playground.performance is not none { step_lawfully(edit playground) }
  }

  expect playground.performance is none and playground.hand is none
  expect playground.swing.seat.velocity.length() > 1.5
}

test "a twist that's wedged under four wraps is thrown as it is, and a hurl back frees it" {
  set_time_limit(120s)
  (there, back, direction) = each((Stunt.hurl, Stunt.hurl_back, 1), (:hurl_back, :hurl, -1))
  var playground = after_presses(times(4, there) + [:wind_up]).playground
  playground.advance(54.0)
  expect wraps(playground.swing) == (4 * direction, 4 * direction)
  expect playground.swing.chains.twist.turns == 1
  for stunt in throws { expect_thrown(playground.swing, stunt) }
  var unwound = Playground(swing: playground.swing)
  expect_full_length(edit unwound)
  play(edit playground, back, 30.0)
  expect wraps(playground.swing) == (3 * direction, 3 * direction)
  expect not shows_twist(playground.swing)
}

test "each throw button throws, however rough the play before it" (seed: u64) {
  set_time_limit(120s)
  swing = after_rough_play(seed).swing
  for stunt in throws { expect_thrown(swing, stunt) }
}

test "each throw button throws a swing that's twisted, or more lopsided than it promises for" {
  set_time_limit(120s)
  var swing = wrapped(each((0, 0), (3, 3), (4, 4), (-4, -4), (5, 5), (4, 0), (-3, 0), (1, 4)))
  hold(edit swing, :winding(each(-6.0, 0.0, 8.0, 60.0)), 2.0)
  run(edit swing, 1.0)
  for stunt in throws { expect_thrown(swing, stunt) }
}

// The swing six seconds after a throw by hand, with these speeds forward and to the right.
fn after_flick(swing: Swing, speed: F64, drift: F64) -> Swing {
  var thrown = copy swing
  run(edit thrown, 2.0)
  hand.throw(edit thrown, frame.forward * speed + frame.rightward * drift)
  run(edit thrown, 6.0)
  thrown
}

test "a seat that a hard flick has driven into the bar can be hurled back" {
  swing = after_flick(wrapped((2, 4)), 15.0, 0.0)
  expect wraps(swing) == (3, 5) and is_promised(swing)
  expect_kept_promise(swing, :hurl_back)
}

test "however hard it's flicked into its last wrap, it can be hurled the other way or unwound" {
  set_time_limit(120s)
  direction = each(1, -1)
  (left, right) = each((4, 4), (4, 2), (2, 4), (5, 3), (3, 5))
  start = wrapped((left * direction, right * direction))
  swing = after_flick(start, each(10.0, 14.0, 16.0) * F64(direction), each(0.0, 2.0))
  if is_promised(swing) {
    expect_kept_promise(swing, if direction > 0 { :hurl_back } else { :hurl })
  }

  var playground = Playground(swing: swing)
  expect_full_length(edit playground)
}

test "a seat that a wild throw has left resting on the bar is lifted off, and then thrown" {
  set_time_limit(120s)
  (counts, seed) = each(((4, 3), 104), ((3, 4), 608), ((3, 5), 850), ((4, 2), 352))
  var swing = after_wild_throw(wrapped(counts), u64(seed))
  run(edit swing, 8.0)
  expect not is_below_bar(swing) and swing.seat.velocity.length() < 0.2
  for stunt in throws { expect_kept_promise(swing, stunt) }
}

// From just this pose the hand holds it balanced on end for a while, so every digit matters.
test "a seat that has tumbled onto its back is righted before it's thrown" {
  var swing = wrapped((1, 3))
  swing.seat = Seat {
    position: vec3(0.19495661155970542, 1.5913330005026727, 0.5520522186219721),
    velocity: vec3(0.2779892544134527, 0.3457563609475939, 1.1545100176759806),
    rotation: Quat {
      parts: [-0.5648364699492663, -0.770328310411228, 0.2649690744331523, -0.13170211079657498],
    },
    angular_momentum: vec3(-0.010071517800304079, 0.0034956379060701818, 0.0566822939090795),
  }

  for side in Side.all {
    swing.chains.follow(side, frame.place_of(swing.seat.hook(side)), false)
  }

  swing.chains.twist.follow(swing.rigging().twist_place())
  expect is_promised(swing)
  for stunt in throws { expect_kept_promise(swing, stunt) }
}
