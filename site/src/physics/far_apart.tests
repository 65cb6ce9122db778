// Play on chains whose counts are far apart, where there's hardly room to get round the bar's end.
import math { tau }
import random
import vectors { vec3 }
import ../rules/chains { Side }
import ../rules/report { Counts }
import ./contacts
import ./frame
import ./helpers { expect_full_length, wraps }
import ./playground { Playground, step_lawfully, within }
import ./resting
import ./stunts { Stunt }
import ./swing { step_seconds }

// The page may be left at any step, so each pair of counts that shows has to be able to come back.
fn wait(edit playground: Playground, seconds: F64) {
  for _ in 0..(seconds / step_seconds).to_int_clamped() {
    before = playground.swing.counts()
    step_lawfully(edit playground)
    counts = playground.swing.counts()
    expect counts == before or resting.hang(counts) is not none
  }
}

fn reloaded(counts: Counts) -> Playground {
  Playground(swing: resting.hang(counts) else panic("it wasn't hung"))
}

fn circle(edit playground: Playground, x: F64, radius: F64, direction: F64) {
  for step in 1..=90 {
    playground.hold(:carrying(frame.around_bar(x, F64(step) / 90.0 * tau * direction, radius)))
    wait(edit playground, 1.0 / 60.0)
  }
}

// A swing that's five to nine wraps apart, after stunts, throws, hauls, twists and reloads.
fn after_far_play(seed: u64) -> Playground {
  var chance = random.new(seed)
  (apart, direction) = (5 + chance.below(5), chance.below(2) * 2 - 1)
  left = 5 - chance.below(11 - apart)
  var playground = reloaded(Counts { left: left * direction, right: (left - apart) * direction })
  for _ in 0..=chance.below(5) {
    goal = vec3(0.5, frame.bar_height, 0.0) + within(edit chance, vec3(1.0, 0.6, 0.5))
    match chance.below(9) {
      0 => playground.perform(Stunt.all[chance.below(8)])
      1 | 2 => {
        playground.hold(:carrying(within(edit chance, vec3(1.0, 1.75, 2.0)) + frame.upward * 1.75))
        wait(edit playground, 0.5)
        playground.let_go(within(edit chance, vec3(6.0, 12.0, 16.0)))
      }
      3 => playground.hold(:winding(chance.float() * 80.0 - 40.0))
      4 => playground.hold(:dragging(goal, Side.all[chance.below(2)]))
      5 => playground.hold(:carrying(goal))
      6 => playground = reloaded(playground.swing.counts())
      else => circle(edit playground, goal.x, chance.float() * 0.7, (chance.float() - 0.5).sign())
    }

    wait(edit playground, chance.float() * 3.0)
  }

  playground
}

test "however far apart the counts, any play leaves a swing that comes back and can be unwound" (
  seed: u64,
) {
  set_time_limit(120s)
  var playground = after_far_play(seed), returned = reloaded(playground.swing.counts())
  expect_full_length(edit playground)
  expect_full_length(edit returned)
}

// The hook that leads would make ten, so it has to wait on the bar for the other.
test "a seat that's nine wraps apart can be flicked over the bar, and is never ten apart" {
  (left, right, direction) = each((5, -4, -1), (4, -5, 1), (-5, 4, 1), (-4, 5, -1))
  var playground = reloaded(Counts { left, right })
  playground.let_go(frame.forward * (each(5.0, 14.0) * F64(direction)))
  wait(edit playground, 2.0)
  expect wraps(playground.swing) == (left + direction, right + direction)
}

test "a seat that's nine wraps apart can be dragged over the bar by either end" {
  (left, right, direction) = each((5, -4, -1), (4, -5, 1), (-5, 4, 1), (-4, 5, -1))
  end = each(Side.left, Side.right)
  var playground = reloaded(Counts { left, right })
  for step in 1..=180 {
    goal = frame.around_bar(-0.2, F64(step * direction) / 180.0 * tau, 0.5)
    playground.hold(:dragging(goal, end))
    wait(edit playground, 1.0 / 60.0)
  }

  expect wraps(playground.swing) == (left + direction, right + direction)
}

// In the first two, the left hook is straight above the line of the bar, and the bar pushes the
// seat toward a pass that the right chain is too short for.
test "a seat that the bar and its chains push into a refused step doesn't freeze there" {
  set_time_limit(120s)
  var playground = after_far_play(each(21436, 16320, 601))
  expect_full_length(edit playground)
}

test "a seat that has been forced onto the bar like a bead is slid off its end" {
  var playground = after_far_play(20475)
  expect contacts.is_skewered(playground.swing.seat)
  playground.perform(:unwind)
  wait(edit playground, 30.0)
  expect playground.swing.chains.is_unwound() and not playground.is_helped
}
