// The page's state, and what can be done to it. The player's moves come through play.stet, which
// saves them.
import ./grab { Grab, Grip }
import ./keeper
import ./kept { Opening }
import ./monitor { Monitor }
import ./noises { Noise }
import ./physics/playground { Playground }
import ./physics/stunts { Stunt }
import ./physics/swing { is_unmoved }
import ./picture/camera { Lens, Pixel }
import ./picture/trail { Trail }

var opening = first_opening()

pub var playground = first_playground()
pub var monitor = @opening.monitor
pub var trail = Trail()
pub var has_played = false
pub var grip = Grip.throw

// The pointer's hold on the seat, while it has one.
pub var grab: Grab? = none

// A claim can't name a var's first value, so these two give it something to name.
fn first_opening() -> Opening { keeper.load() }

fn first_playground() -> Playground {
  Playground(swing: @opening.swing, is_helped: @opening.is_helped)
}

// The prover needs an example, to know that a Playground's claims can be met.
pub spec fn example_playground() -> Playground { Playground() }

// Returns the noises that were made in that time.
pub fn advance(seconds: F64) -> List<Noise> {
  // Time moves the latest swing on, and nothing else here moves it or puts back an earlier one.
  claim identical(@playground, advanced(old @playground, seconds))

  (before, broken_before) = (@playground.swing, @monitor.broken.size)
  impacts = @playground.advance(seconds)

  // A swing that has come back hangs differently from how it was left, which isn't the player's
  // doing.
  if @has_played {
    @monitor.watch(@playground.swing, impacts, @playground.hand is not none)
  }

  keeper.keep_up(@playground, @monitor)
  @trail.follow(@playground.swing.seat, seconds)
  var heard = noises.between(before, @playground.swing, impacts)
  if @monitor.broken.size > broken_before { heard.push(:whistle) }
  heard
}

// A claim can't call a method that edits, so this stands in for one.
fn advanced(take start: Playground, seconds: F64) -> Playground {
  start.advance(seconds)
  start
}

// This hangs a new swing, and so is the only way to lose a wrap without unwinding it.
pub fn start_over() {
  @playground = Playground()
  @monitor = Monitor()
  @trail = Trail()
  @grab = none
}

pub fn choose_grip(chosen: Grip) {
  claim is_unmoved(old @playground.swing, @playground.swing)

  @grip = chosen
}

pub fn catch_seat(lens: Lens, pointer: Pixel) {
  claim is_unmoved(old @playground.swing, @playground.swing)

  caught = Grab(@grip, @playground.swing, lens, pointer)
  @playground.hold(caught.hand())
  @grab = caught
  @has_played = true
}

pub fn move_hand(lens: Lens, pointer: Pixel, is_sideways: Bool) {
  claim is_unmoved(old @playground.swing, @playground.swing)

  if edit @grab is some(held) {
    held.move(@playground.swing, lens, pointer, is_sideways: is_sideways)
    @playground.hold(held.hand())
  }
}

// This and `drop_seat` return whether the pointer had hold of the seat.
pub fn throw_seat(lens: Lens, speed: Pixel) -> Bool {
  claim is_unmoved(old @playground.swing, @playground.swing)

  held = @grab else return false
  @playground.let_go(held.throw_velocity(@playground.swing, lens, speed))
  @grab = none
  true
}

pub fn drop_seat() -> Bool {
  claim is_unmoved(old @playground.swing, @playground.swing)

  if @grab.take() is none { return false }
  @playground.let_go(none)
  true
}

pub fn perform(stunt: Stunt) {
  claim is_unmoved(old @playground.swing, @playground.swing)

  // The button takes the seat straight out of the pointer's hand, so that isn't a throw.
  @grab = none
  @playground.perform(stunt)
  @has_played = true
}
