// What the tests of the physics share.
import vectors { vec3 }
import ../rules/chains { Side }
import ../rules/dares { Dare }
import ../rules/report { Report }
import ../rules/winding { place_at }
import ./flight { Flight }
import ./frame
import ./hand { Hand }
import ./playground { Playground, step_lawfully }
import ./referee { expect_lawful_step }
import ./seat { Seat }
import ./stunts { Stunt }
import ./swing { Impacts, Swing, step_seconds }

pub fn wraps(swing: Swing) -> (Int, Int) { (swing.chains.left.turns, swing.chains.right.turns) }

pub fn hanging(swing: Swing) -> List<Int> {
  Side.all.map(side => swing.chains.centimeters(side).hanging)
}

pub fn shows_twist(swing: Swing) -> Bool {
  Side.all.any(side => swing.chains.centimeters(side).twisted != 0)
}

pub fn is_below_bar(swing: Swing) -> Bool {
  Side.all.all(side => swing.chains.winding(side).place.above < 0)
}

pub fn flight_of(playground: Playground) -> Flight { playground.flight else panic("no throw") }

pub fn report_of(playground: Playground) -> Report { flight_of(playground).report }

pub fn changes(playground: Playground) -> (Int, Int) {
  (report_of(playground).changes.left, report_of(playground).changes.right)
}

pub fn earned(playground: Playground) -> List<Dare> { flight_of(playground).earned.done() }

pub fn launched(speed: F64) -> Swing {
  var swing = Swing { seat: Seat { velocity: frame.forward * speed } }
  swing.seat.set_spin(swing.orbit_spin(swing.rigging()))
  swing
}

// Runs the swing, and returns the hardest impacts that it had.
pub fn run(edit swing: Swing, seconds: F64) -> ignorable Impacts {
  var hardest = Impacts {}
  for _ in 0..(seconds / step_seconds).to_int_clamped() {
    hardest = hardest.or_harder(swing.step())
  }

  hardest
}

pub fn hold(edit swing: Swing, hand: Hand, seconds: F64) {
  for _ in 0..(seconds / step_seconds).to_int_clamped() {
    before = copy swing
    hand.act(edit swing)
    _ = swing.step(is_held: true)
    expect_lawful_step(before, swing)
  }
}

// Carries the seat once round the bar's axis, forward if the direction is 1 and back if it's -1.
pub fn carry_round(edit swing: Swing, direction: F64, x: F64, radius: F64 = 0.5) {
  for degrees in 0..=360 by 5 {
    hold(
      edit swing,
      :carrying(frame.around_bar(x, F64(degrees).to_radians() * direction, radius)),
      0.04,
    )
  }
}

pub fn wrap_once(edit swing: Swing, direction: F64, x: F64) {
  for degrees in 0..=360 by 5 {
    (angle, radius) = (F64(degrees).to_radians() * direction, min(swing.reach(), 0.55))
    hold(
      edit swing,
      :carrying(frame.around_bar(x + swing.rigging().top.x / 2.0, angle, radius)),
      0.04,
    )
  }
}

// A swing that has been wrapped by hand, so that it owes nothing to the buttons.
pub fn wrapped(counts: (Int, Int)) -> Swing {
  (left, right) = counts
  var swing = Swing {}
  for _ in 0..(left - right).abs() { wrap_once(edit swing, F64(left - right).sign(), 0.35) }
  for _ in 0..right.abs() { wrap_once(edit swing, F64(right).sign(), 0.0) }
  expect wraps(swing) == counts
  swing
}

// A swing that's given these counts outright, so that no way of getting to them is left out.
pub fn hung_with(left: Int, right: Int) -> Swing {
  var swing = Swing { seat: Seat { position: vec3(-0.2, 2.2, 0.0) } }
  for (side, count) in [(Side.left, left), (Side.right, right)] {
    for quarter in 0..=4 * count.abs() {
      swing.chains.follow(side, place_at(90 * quarter * count.clamp(-1, 1)), false)
    }

    swing.chains.follow(side, frame.place_of(swing.seat.hook(side)), false)
  }

  swing.chains.twist.follow(swing.rigging().twist_place())
  run(edit swing, 1.0)
  expect wraps(swing) == (left, right)
  swing
}

// Does a stunt to its end and then waits, and checks every step against the rules.
pub fn play(edit playground: Playground, stunt: Stunt, pause: F64) {
  playground.perform(stunt)
  while playground.performance is not none { step_lawfully(edit playground) }
  for _ in 0..(pause / step_seconds).to_int_clamped() { step_lawfully(edit playground) }
}

pub fn expect_full_length(edit playground: Playground) {
  play(edit playground, :unwind, 0.0)
  expect not playground.is_helped
  for side in Side.all {
    expect playground.swing.chains.lengths(side).hanging == chains.chain_length
  }

  expect playground.swing.seat.position.y.is_near(Swing {}.seat.position.y, 0.01)
}

// Catches the seat where it is, and throws it level. Forward is positive.
pub fn throw_level(edit playground: Playground, speed: F64) {
  playground.hold(:carrying(playground.swing.seat.position))
  playground.let_go(frame.forward * speed)
}

pub fn after_throw(speed: F64) -> Playground {
  var playground = Playground()
  throw_level(edit playground, speed)
  playground.advance(6.0)
  playground
}
