// Play on chains whose counts are far apart, where there's hardly room to get round the bar's end.
import math { tau }
import random
import vectors { vec3 }
import ../rules/chains { Side }
import ./contacts
import ./frame
import ./helpers { Session, expect_full_length, kept_swing, wraps }
import ./playground { Playground }
import ./rough_play { wild_goal, wild_velocity, within }
import ./stunts { Stunt }
import ./swing

fn reloaded(playground: Playground) -> Playground {
  (left, right) = wraps(playground.swing)
  Playground(swing: kept_swing(left, right))
}

// A swing that's five to nine wraps apart, after stunts, throws, hauls, twists and reloads.
fn after_far_play(seed: u64) -> Playground {
  var chance = random.new(seed)
  (apart, direction) = (5 + chance.below(5), chance.below(2) * 2 - 1)
  left = 5 - chance.below(11 - apart)
  var session = Session(Playground(swing: kept_swing(left * direction, (left - apart) * direction)))
  for _ in 0..=chance.below(5) {
    goal = vec3(0.5, frame.bar_height, 0.0) + within(edit chance, vec3(1.0, 0.6, 0.5))
    match chance.below(9) {
      0 => session.playground.perform(Stunt.all[chance.below(8)])
      1 | 2 => {
        session.playground.hold(:carrying(wild_goal(edit chance)))
        session.wait(0.5)
        session.playground.let_go(wild_velocity(edit chance))
      }
      3 => session.playground.hold(:winding(chance.float() * 80.0 - 40.0))
      4 => session.playground.hold(:dragging(goal, Side.all[chance.below(2)]))
      5 => session.playground.hold(:carrying(goal))
      6 => session = Session(reloaded(session.playground))
      else => session.circle(goal.x, chance.float() * 0.7, (chance.float() - 0.5).sign())
    }

    session.wait(chance.float() * 3.0)
  }

  session.playground
}

test "however far apart the counts, any play leaves a swing that comes back and can be unwound" (
  seed: u64,
) {
  set_time_limit(120s)
  var playground = after_far_play(seed), returned = reloaded(playground)
  expect_full_length(edit playground)
  expect_full_length(edit returned)
}

// The hook that leads would make ten, so it has to wait on the bar for the other.
test "a seat that's nine wraps apart can be flicked over the bar, and is never ten apart" {
  (left, right, direction) = each((5, -4, -1), (4, -5, 1), (-5, 4, 1), (-4, 5, -1))
  var session = Session(Playground(swing: kept_swing(left, right)))
  session.playground.let_go(frame.forward * (each(5.0, 14.0) * F64(direction)))
  session.wait(2.0)
  expect wraps(session.playground.swing) == (left + direction, right + direction)
}

test "a seat that's nine wraps apart can be dragged over the bar by either end" {
  (left, right, direction) = each((5, -4, -1), (4, -5, 1), (-5, 4, 1), (-4, 5, -1))
  end = each(Side.left, Side.right)
  var session = Session(Playground(swing: kept_swing(left, right)))
  for step in 1..=180 {
    goal = frame.around_bar(-0.2, F64(step * direction) / 180.0 * tau, 0.5)
    session.playground.hold(:dragging(goal, end))
    session.wait(1.0 / 60.0)
  }

  expect wraps(session.playground.swing) == (left + direction, right + direction)
}

// In the first two, the left hook is straight above the line of the bar, and the bar pushes the
// seat toward a pass that the right chain is too short for.
test "a seat that the bar and its chains push into a refused step doesn't freeze there" {
  set_time_limit(120s)
  var playground = after_far_play(each(21436, 16320, 601))
  expect_full_length(edit playground)
}

test "a seat that has been forced onto the bar like a bead is slid off its end" {
  var session = Session(after_far_play(20475))
  expect contacts.is_skewered(session.playground.swing.seat)
  session.playground.perform(:unwind)
  session.wait(30.0)
  expect session.playground.swing.chains.is_unwound() and not session.playground.is_helped
}
