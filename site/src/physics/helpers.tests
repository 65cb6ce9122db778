// What the tests of the physics share. Play that's drawn from a seed is in rough_play.tests.
import math { tau }
import vectors { vec3 }
import ../rules/chains { Side }
import ../rules/counts { Counts }
import ../rules/dares { Dare }
import ../rules/report { Report }
import ../rules/winding { place_at }
import ./flight { Flight }
import ./frame { Vector }
import ./hand { Hand }
import ./playground { Playground, step_lawfully, steps_due }
import ./referee { expect_lawful_step }
import ./resting
import ./seat { Seat }
import ./stunts { Stunt }
import ./swing { Impacts, Swing, step_seconds }

// Reading a swing or a throw.

pub fn wraps(swing: Swing) -> (Int, Int) { (swing.chains.left.turns, swing.chains.right.turns) }

pub fn hanging(swing: Swing) -> List<Int> {
  Side.all.map(side => swing.chains.centimeters(side).hanging)
}

pub fn shows_twist(swing: Swing) -> Bool {
  Side.all.any(side => swing.chains.centimeters(side).twisted != 0)
}

pub fn is_below_bar(swing: Swing) -> Bool {
  Side.all.all(side => swing.chains.winding(side).place.above < 0)
}

pub fn flight_of(playground: Playground) -> Flight { playground.flight else panic("no throw") }

pub fn report_of(playground: Playground) -> Report { flight_of(playground).report }

pub fn changes(playground: Playground) -> (Int, Int) {
  (report_of(playground).changes.left, report_of(playground).changes.right)
}

pub fn earned(playground: Playground) -> List<Dare> { flight_of(playground).earned.done() }

// Making and moving a bare swing.

fn steps_in(seconds: F64) -> Int { (seconds / step_seconds).to_int_clamped() }

pub fn launched(speed: F64) -> Swing {
  var swing = Swing { seat: Seat { velocity: frame.forward * speed } }
  swing.seat.set_spin(swing.orbit_spin(swing.rigging()))
  swing
}

// Runs the swing, and returns the hardest impacts that it had.
pub fn run(edit swing: Swing, seconds: F64) -> ignorable Impacts {
  var hardest = Impacts {}
  for _ in 0..steps_in(seconds) { hardest = hardest.or_harder(swing.step()) }

  hardest
}

// Holds the seat of a bare swing, under the referee.
pub fn hold(edit swing: Swing, hand: Hand, seconds: F64) {
  for _ in 0..steps_in(seconds) {
    before = copy swing
    hand.act(edit swing)
    _ = swing.step(is_held: true)
    expect_lawful_step(before, swing)
  }
}

// Carries the seat once round the bar's axis, forward if the direction is 1 and back if it's -1. To
// follow the coils, it moves along the bar as they creep, and comes in as the chains get shorter.
pub fn carry_round(
  edit swing: Swing,
  direction: F64,
  x: F64,
  radius: F64 = 0.5,
  follows_coils: Bool = false,
) {
  for degrees in 0..=360 by 5 {
    angle = F64(degrees).to_radians() * direction
    goal = if follows_coils {
      frame.around_bar(x + swing.rigging().top.x / 2.0, angle, min(swing.reach(), radius))
    } else {
      frame.around_bar(x, angle, radius)
    }

    hold(edit swing, :carrying(goal), 0.04)
  }
}

// A swing that has been wrapped by hand, so that it owes nothing to the buttons.
pub fn wrapped(counts: (Int, Int)) -> Swing {
  (left, right) = counts
  var swing = Swing {}
  for _ in 0..(left - right).abs() {
    carry_round(edit swing, F64(left - right).sign(), 0.35, radius: 0.55, follows_coils: true)
  }

  for _ in 0..right.abs() {
    carry_round(edit swing, F64(right).sign(), 0.0, radius: 0.55, follows_coils: true)
  }

  expect wraps(swing) == counts
  swing
}

// A swing that's given these counts outright, so that no way of getting to them is left out.
pub fn hung_with(left: Int, right: Int) -> Swing {
  var swing = Swing { seat: Seat { position: vec3(-0.2, 2.2, 0.0) } }
  for (side, count) in [(Side.left, left), (Side.right, right)] {
    for quarter in 0..=4 * count.abs() {
      swing.chains.follow(side, place_at(90 * quarter * count.clamp(-1, 1)), false)
    }

    swing.chains.follow(side, frame.place_of(swing.seat.hook(side)), false)
  }

  swing.chains.twist.follow(swing.rigging().twist_place())
  run(edit swing, 1.0)
  expect wraps(swing) == (left, right)
  swing
}

// Any counts from -5 to +5 can be kept, apart from five wraps each way.
pub fn can_be_kept(left: Int, right: Int) -> Bool { (left - right).abs() < 10 }

// The swing that the page opens with, if one was left with these counts.
pub fn kept_swing(left: Int, right: Int) -> Swing {
  resting.hang(Counts { left, right }) else panic("it wasn't hung")
}

// Playing with a playground.

// Lets time pass under the referee, and returns each new pair of counts that showed. What's left
// over of a step is dropped, unless it's kept for the next wait as the page's clock does. Play is
// chaotic, so the swing that a seed leads to depends on which.
pub fn wait(
  edit playground: Playground,
  seconds: F64,
  keeps_remainder: Bool = false,
) -> ignorable List<(Int, Int)> {
  steps: Int = if keeps_remainder { steps_due(edit playground, seconds) } else { steps_in(seconds) }
  var shown = List<(Int, Int)>()
  for _ in 0..steps {
    before = wraps(playground.swing)
    step_lawfully(edit playground)
    if wraps(playground.swing) != before { shown.push(wraps(playground.swing)) }
  }

  shown
}

// Does a stunt to its end and then waits, all under the referee.
pub fn play(edit playground: Playground, stunt: Stunt, pause: F64) {
  playground.perform(stunt)
  while playground.performance is not none { step_lawfully(edit playground) }
  wait(edit playground, pause)
}

// The seconds from one press to the next, or from the end of one stunt to the next press.
pub type Pace = apart(F64) | paused(F64)

// A playground after some presses, and the counts that each of them left.
pub data Pressed { playground: Playground, counts: List<(Int, Int)> }

// Presses buttons in turn on a new swing, under the referee.
pub fn after_presses(presses: [Stunt], pace: Pace = :apart(6.0)) -> Pressed {
  var playground = Playground(), counts = List<(Int, Int)>()
  for stunt in presses {
    match pace {
      :paused(seconds) => play(edit playground, stunt, seconds)
      :apart(seconds) => {
        playground.perform(stunt)
        wait(edit playground, seconds, keeps_remainder: true)
      }
    }

    counts.push(wraps(playground.swing))
  }

  Pressed { playground, counts }
}

// Play by hand on a playground, and each pair of counts that it has shown in turn.
pub data Session { playground: Playground, counts: List<(Int, Int)> }

pub fn Session.new(playground: Playground) -> Session {
  Session { playground, counts: [wraps(playground.swing)] }
}

pub fn Session.position(self) -> Vector { @playground.swing.seat.position }

// The page may be left at any step, so each pair of counts that shows has to be able to come back.
pub fn Session.wait(edit self, seconds: F64) {
  shown = wait(edit @playground, seconds)
  for (left, right) in shown { expect resting.hang(Counts { left, right }) is not none }
  @counts += shown
}

// Moves the hand along a path in a second and a half.
pub fn Session.lead(edit self, path: fn(F64) -> Vector) {
  for step in 1..=90 {
    @playground.hold(:carrying(path(F64(step) / 90.0)))
    @wait(1.0 / 60.0)
  }
}

// Catches the seat, and takes it to each of these points in straight lines.
pub fn Session.slide(edit self, stops: [Vector]) {
  var from = @position()
  for to in stops {
    @lead(share => from.mix(to, share))
    from = to
  }
}

// Leads the seat once round the line of the bar, from straight below it.
pub fn Session.circle(edit self, x: F64, radius: F64, direction: F64) {
  @lead(share => frame.around_bar(x, share * tau * direction, radius))
}

// The most that Spin shows in this time, in turns a minute.
pub fn fastest_spin(edit playground: Playground, seconds: Int) -> F64 {
  var fastest = 0.0
  for _ in 0..seconds * 100 {
    playground.advance(0.01)
    fastest = max(fastest, (playground.swing.twist_speed().abs() * 60.0 / tau).round())
  }

  fastest
}

pub fn expect_full_length(edit playground: Playground) {
  play(edit playground, :unwind, 0.0)
  expect not playground.is_helped
  for side in Side.all {
    expect playground.swing.chains.lengths(side).hanging == chains.chain_length
  }

  expect playground.swing.seat.position.y.is_near(Swing {}.seat.position.y, 0.01)
}

// Catches the seat where it is, and throws it level. Forward is positive.
pub fn throw_level(edit playground: Playground, speed: F64) {
  playground.hold(:carrying(playground.swing.seat.position))
  playground.let_go(frame.forward * speed)
}

pub fn after_throw(speed: F64) -> Playground {
  var playground = Playground()
  throw_level(edit playground, speed)
  playground.advance(6.0)
  playground
}
