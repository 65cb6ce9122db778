// Play that's drawn from a seed. Tests name the seeds that once found a fault, and any change to
// what's drawn here, or to its order or timing, would lead them to other swings.
import math { tau }
import random
import vectors { vec3 }
import ../rules/chains { Side }
import ./frame { Vector }
import ./hand { Hand }
import ./helpers { Session, hold, hung_with, kept_swing, run, wait, wraps }
import ./playground { Playground }
import ./stunts { Stunt }
import ./swing { Swing }

pub fn within(edit chance: random.Rng, most: Vector) -> Vector {
  (vec3(chance.float(), chance.float(), chance.float()) * 2.0 - vec3(1.0, 1.0, 1.0)).times(most)
}

// Anywhere that a hand might haul the seat, from the ground to well above the bar.
pub fn wild_goal(edit chance: random.Rng) -> Vector {
  within(edit chance, vec3(1.0, 1.75, 2.0)) + frame.upward * 1.75
}

pub fn wild_velocity(edit chance: random.Rng) -> Vector {
  within(edit chance, vec3(6.0, 12.0, 16.0))
}

// Up to nine stunts and wild throws, one after another.
pub fn after_rough_play(seed: u64) -> Playground {
  var chance = random.new(seed), playground = Playground()
  for _ in 0..=chance.below(9) {
    if chance.below(3) == 0 {
      playground.perform(Stunt.all[chance.below(7)])
    } else {
      playground.hold(:carrying(wild_goal(edit chance)))
      wait(edit playground, 0.5, keeps_remainder: true)
      playground.let_go(wild_velocity(edit chance))
    }

    wait(edit playground, chance.float() * 4.0, keeps_remainder: true)
  }

  playground
}

// The swing two seconds after it's hauled anywhere and thrown at any speed.
pub fn after_wild_throw(start: Swing, seed: u64) -> Swing {
  var chance = random.new(seed), swing = copy start
  hold(edit swing, :carrying(wild_goal(edit chance)), 0.5)
  hand.throw(edit swing, wild_velocity(edit chance))
  run(edit swing, 2.0)
  swing
}

// The playground after its chains are wound up by hand, and then hauled round and round the bar.
pub fn after_twisted_hauling(seed: u64) -> Playground {
  var chance = random.new(seed), swing = Swing {}
  hold(edit swing, :winding(chance.float() * 140.0 - 70.0), 5.0)
  (x, radius) = (chance.float(), 0.1 + chance.float() * 0.5)
  direction = if chance.below(2) == 0 { 1.0 } else { -1.0 }
  for step in 0..chance.below(36 * 5) {
    goal = frame.around_bar(x, F64(step) * direction * tau / 36.0, radius)
    hold(edit swing, :carrying(goal), 0.04)
  }

  Playground(swing: swing)
}

// A swing with three wraps each way, whose seat is hauled out past the bar's end and set tumbling.
pub fn tumbling_six_apart(seed: u64) -> Playground {
  var chance = random.new(seed)
  direction = chance.below(2) * 2 - 1
  var swing = hung_with(3 * direction, -3 * direction)
  goal = vec3(0.9, frame.bar_height - 0.15, 0.0) + within(edit chance, vec3(0.5, 0.3, 0.3))
  is_square = chance.below(2) == 0
  grip: Hand = if is_square { :carrying(goal) } else { :dragging(goal, Side.all[chance.below(2)]) }
  hold(edit swing, grip, 0.3 + chance.float())
  swing.seat.set_spin(within(edit chance, vec3(20.0, 20.0, 20.0)))
  run(edit swing, chance.float() * 0.15)
  Playground(swing: swing)
}

// A swing with any counts up to four, after it's been twisted, and then hauled about, led round and
// flicked near the line of the bar and beyond its end.
pub fn after_play_beyond_end(seed: u64) -> Playground {
  var chance = random.new(seed)
  var session = Session(Playground(swing: hung_with(chance.below(9) - 4, chance.below(7) - 3)))
  if chance.below(3) == 0 {
    session.playground.hold(:winding(chance.float() * 60.0 - 30.0))
    session.wait(2.0)
  }

  for _ in 0..=chance.below(6) {
    goal = vec3(1.1, frame.bar_height, 0.0) + within(edit chance, vec3(1.0, 0.6, 0.3))
    match chance.below(4) {
      0 => session.circle(goal.x, chance.float() * 0.7, (chance.float() - 0.5).sign())
      1 => session.playground.hold(:carrying(goal))
      2 => session.playground.hold(:dragging(goal, Side.all[chance.below(2)]))
      else => session.playground.let_go(within(edit chance, vec3(8.0, 8.0, 6.0)))
    }

    session.wait(chance.float() * 1.5)
  }

  session.playground
}

pub fn reloaded(playground: Playground) -> Playground {
  (left, right) = wraps(playground.swing)
  Playground(swing: kept_swing(left, right))
}

// A swing that's five to nine wraps apart, after stunts, throws, hauls, twists and reloads.
pub fn after_far_play(seed: u64) -> Playground {
  var chance = random.new(seed)
  (apart, direction) = (5 + chance.below(5), chance.below(2) * 2 - 1)
  left = 5 - chance.below(11 - apart)
  var session = Session(Playground(swing: kept_swing(left * direction, (left - apart) * direction)))
  for _ in 0..=chance.below(5) {
    goal = vec3(0.5, frame.bar_height, 0.0) + within(edit chance, vec3(1.0, 0.6, 0.5))
    match chance.below(9) {
      0 => session.playground.perform(Stunt.all[chance.below(8)])
      1 | 2 => {
        session.playground.hold(:carrying(wild_goal(edit chance)))
        session.wait(0.5)
        session.playground.let_go(wild_velocity(edit chance))
      }
      3 => session.playground.hold(:winding(chance.float() * 80.0 - 40.0))
      4 => session.playground.hold(:dragging(goal, Side.all[chance.below(2)]))
      5 => session.playground.hold(:carrying(goal))
      6 => session = Session(reloaded(session.playground))
      else => session.circle(goal.x, chance.float() * 0.7, (chance.float() - 0.5).sign())
    }

    session.wait(chance.float() * 3.0)
  }

  session.playground
}
