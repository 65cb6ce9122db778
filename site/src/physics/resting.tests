import random
import ./helpers {
  can_be_kept, changes, earned, hanging, hold, kept_swing, play, throw_level, wait, wraps,
}
import ./playground { Playground }
import ./rough_play { wild_velocity }
import ./swing { step_seconds }
import ./hand

expect kept_swing(0, 0) == Swing {}
expect hanging(kept_swing(2, 2)) == [117, 117]
expect hanging(kept_swing(1, 0)) == [153, 180]
expect hanging(kept_swing(0, -1)) == [180, 153]
expect hanging(kept_swing(5, -4)) == [12, 45]

test "a chain can't be hung with more than five wraps" {
  (wild, other) = (each(6, -6, 40, Int.max_value(), Int.min_value()), each(0, 5))
  expect hang(Counts { left: wild, right: other }) is none
  expect hang(Counts { left: other, right: wild }) is none
}

expect hang(Counts { left: 5, right: -5 }) is none and hang(Counts { left: -5, right: 5 }) is none

test "every other pair of counts hangs still and untwisted" {
  set_time_limit(120s)
  (left, right) = (each(-5..=5), each(-5..=5))
  if not can_be_kept(left, right) { return }
  start = kept_swing(left, right)
  expect wraps(start) == (left, right) and start.chains.twist.angle().abs() < 10_000
  var playground = Playground(swing: start)
  wait(edit playground, 1.0)
  expect wraps(playground.swing) == (left, right)
  expect (playground.swing.seat.position - start.seat.position).length() < 0.001
}

test "it hangs where a swing that was thrown to those counts comes to rest" {
  set_time_limit(120s)
  var playground = Playground()
  for _ in 0..each(1, 3, 5) { play(edit playground, :hurl, 5.3) }
  playground.advance(120.0)
  (left, right) = wraps(playground.swing)
  expect (kept_swing(left, right).seat.position - playground.swing.seat.position).length() < 0.01
}

test "two wraps that were hung can be put back in one throw" {
  var playground = Playground(swing: kept_swing(2, 2))
  throw_level(edit playground, -14.0)
  playground.advance(6.0)
  expect changes(playground) == (-2, -2) and earned(playground).has(:put_back)
}

// A wrapped chain leaves the bar a quarter turn before its hook. The hook has to clear the bar, so
// the chain runs out just past five turns, and a sixth would count at five and a half.
test "however hard a last wrap is hauled on and flicked, there's never a sixth" (seed: u64) {
  set_time_limit(120s)
  var chance = random.new(seed)
  direction = chance.below(2) * 2 - 1
  other = chance.below(7) - 1
  (left, right) = if chance.below(2) == 0 { (5, other) } else { (other, 5) }
  var swing = kept_swing(left * direction, right * direction)
  for _ in 0..3 {
    (x, radius) = (chance.float() * 1.5 - 0.8, 0.1 + chance.float())
    for _ in 0..240 {
      bearing = frame.radians(frame.place_of(swing.seat.position).bearing())
      hold(
        edit swing,
        :carrying(frame.around_bar(x, bearing + F64(direction), radius)),
        step_seconds,
      )
    }

    hand.throw(edit swing, wild_velocity(edit chance))
    for _ in 0..240 {
      _ = swing.step()
      expect Side.all.all(side => swing.chains.winding(side).angle().abs() < 5 * 360_000 + 45_000)
    }
  }
}
