// Everything that moves, advanced by the clock in steps of one size, whatever the screen's rate.
import ../rules/chains { Side }
import ./droop { Droop }
import ./flight { Flight, is_same_throw }
import ./frame { Vector }
import ./hand { Hand }
import ./stunts { Performance, Stunt, is_throw }
import ./swing { Impacts, Swing, is_counted, is_unmoved, keeps_its_loops, step_seconds }
import ./unwind

// After two and a half minutes, drag has left a free swing with a millimeter or two. But the limits
// near the bar are rough enough to keep a jammed seat rattling, so any seat is then stopped.
const steps_until_stopped = 72_000

pub type Playground {
  pub readonly swing: Swing,
  pub readonly hand: Hand? = none,
  pub readonly performance: Performance? = none,
  // The latest throw. It's followed at each step, so that no frame rate can miss a part of it.
  pub readonly flight: Flight? = none,
  // Whether a stunt's button has been pressed since Unwind last finished.
  pub readonly is_helped: Bool = false,
  droops: [Droop; 2],
  unspent_seconds: F64 = 0.0,
  // The steps since the seat was last touched, until it has settled.
  idle_steps: Size = 0,
}
  claim @swing.is_possible()

  // No play leads to five wraps each way, even for a step, so no reload can leave a swing there.
  claim -9 <= @swing.chains.left.turns - @swing.chains.right.turns <= 9

  // A seat that's being held or played with is never taken to have settled.
  claim if @hand is not none or @performance is not none { @idle_steps == 0 }
  claim every method except [advance, step] { @idle_steps == 0 }

  // A throw goes on only while nothing holds the seat, and its report keeps up with the counts.
  claim if @flight is some(thrown) and not thrown.has_ended {
    @hand is none and @performance is none and thrown.is_up_to_date(@swing)
  }

  // Whatever a button is doing is help, and so is any throw that follows from it.
  claim if @performance is not none { @is_helped }
  claim if @flight is some(thrown) and not thrown.has_ended {
    thrown.release.is_helped == @is_helped
  }
  claim every method except [advance, step, perform] { @is_helped == old @is_helped }

  // Only the passing of time moves the seat or changes a count.
  claim every method except [advance, step] { is_unmoved(old @swing, @swing) }

pub fn Playground.new(swing: Swing = Swing {}, is_helped: Bool = false) -> Playground {
  require swing.is_possible()
  claim identical(result.swing, swing) and result.is_helped == is_helped
  claim result.hand is none and result.performance is none and result.flight is none
  claim result.idle_steps == 0

  Playground { swing, is_helped, droops: [Droop(swing, :left), Droop(swing, :right)] }
}

pub fn Playground.droop(self, side: Side) -> read Droop { @droops[Int(side)] }

// There's one hand, so taking hold of the seat ends any stunt, and so does starting another.
pub fn Playground.hold(edit self, with_hand: Hand) {
  claim is_same_throw(old @flight, @flight)

  if edit @flight is some(thrown) { thrown.end() }
  @performance = none
  @hand = with_hand
  @idle_steps = 0
}

pub fn Playground.perform(edit self, stunt: Stunt) {
  claim @performance is some(begun) and begun.stunt == stunt and begun.seconds == 0.0
  claim is_same_throw(old @flight, @flight)

  if edit @flight is some(thrown) { thrown.end() }
  @performance = Performance(stunt, @swing)
  @is_helped = true
  @idle_steps = 0
}

// The pointer lets go. Without a velocity, the seat keeps the one that it has.
pub fn Playground.let_go(edit self, velocity: Vector?) {
  claim if old @hand is not none and @performance is none {
    @flight is some(thrown) and thrown.is_released_from(@swing)
  } else {
    identical(@flight, old @flight)
  }

  held = @hand.take()
  @idle_steps = 0
  if velocity is some(thrown) { hand.throw(edit @swing, thrown) }
  if held is some(grip) and @performance is none {
    @flight = Flight(@swing, @is_helped, is_by_twist_grip: grip is :winding(_))
  }
}

// Returns the hardest impacts in that time.
pub fn Playground.advance(edit self, seconds: F64) -> ignorable Impacts {
  // It does nothing but take steps, so what's proved of one step holds from frame to frame.
  spec due = whole_steps(old @unspent_seconds + seconds)
  claim identical(self, after_steps(Playground { ..old self, unspent_seconds: due.1 }, due.0))

  (count, unspent) = whole_steps(@unspent_seconds + seconds)
  @unspent_seconds = unspent
  spec start = self
  var hardest = Impacts {}
  for done in 0..count {
    invariant identical(self, after_steps(start, done))

    hardest = hardest.or_harder(@step())
  }

  hardest
}

// How many steps fit in this time, and the time that's left over.
fn whole_steps(seconds: F64) -> (Size, F64) {
  var count: Size = 0, unspent = seconds
  while unspent >= step_seconds {
    unspent -= step_seconds
    count += 1
  }

  (count, unspent)
}

spec fn after_steps(start: Playground, count: Int) -> Playground {
  if count <= 0 { start } else { after_step(after_steps(start, count - 1)) }
}

// A claim can't call a method that edits, so this stands in for one.
fn after_step(take playground: Playground) -> Playground {
  _ = playground.step()
  playground
}

fn Playground.step(edit self) -> Impacts {
  // No stunt or hand can get round the rules that the swing keeps.
  claim is_counted(old @swing, @swing)
  claim keeps_its_loops(old @swing, @swing)

  // A throw button that's been pressed goes on until it has thrown, for less than four seconds.
  claim if old @performance is some(was) and is_throw(was.stunt) {
    match @performance {
      some(now) =>
        now.stunt == was.stunt and now.seconds == was.seconds + step_seconds and now.seconds < 4.0
      none => hand.throw called and @hand is none
    }
  }

  // Nor is Unwind dropped early.
  claim if old @performance is some(was) and was.stunt == :unwind {
    match @performance {
      some(now) => now.stunt == :unwind and now.seconds == was.seconds + step_seconds
      none => (old @swing).chains.is_unwound() or was.seconds + step_seconds > 60.0
    }
  }

  // Help wears off just when Unwind finishes in time, and every wrap and twist is then out.
  spec is_unwinding_in_time =
    old @performance is some(was) and was.stunt == :unwind and was.seconds + step_seconds <= 60.0
  claim @is_helped == (old @is_helped and not (is_unwinding_in_time and @performance is none))
  claim if old @is_helped and not @is_helped { (old @swing).chains.is_unwound() }

  // Nothing that happens while the seat is held changes a report, or what its throw earned.
  claim if @hand is not none { identical(@flight, old @flight) }

  // A throw that's in the air is followed through every step, and isn't lost or begun again.
  claim if old @flight is some(was) and not was.has_ended {
    @flight is some(now) and now.has_followed(was, @swing)
  }

  // The seat is free until 150 seconds after it was last touched, and then doesn't move or spin.
  claim @idle_steps == (if @hand is none { min(old @idle_steps + 1, 150 * 480) } else { 0 })
  claim if @idle_steps == 150 * 480 {
    is_unmoved(old @swing, @swing) and @swing.seat.is_stopped()
  } else {
    Swing.step called
  }

  if edit @performance is some(performance) {
    @hand = performance.step(edit @swing)
    if @hand is none {
      if performance.stunt != :unwind {
        @flight = Flight(@swing, @is_helped)
      } else if not unwind.is_out_of_patience(performance.seconds) {
        @is_helped = false
      }

      @performance = none
    }
  }

  if @hand is some(holding) { holding.act(edit @swing) }
  @idle_steps = if @hand is none { min(@idle_steps + 1, steps_until_stopped) } else { 0 }
  has_settled = @idle_steps == steps_until_stopped
  if has_settled { @swing.seat.stop() }
  impacts = if has_settled { Impacts {} } else { @swing.step(is_held: @hand is not none) }
  if edit @flight is some(thrown) { thrown.follow(@swing) }
  for edit droop in @droops { droop.step(@swing) }
  impacts
}
