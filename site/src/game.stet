// The page's state, and what can be done to it.
import ./grab { Grab, Grip }
import ./monitor { Monitor }
import ./noises
import ./physics/playground { Playground }
import ./physics/stunts { Stunt }
import ./picture/camera { Lens, Pixel }
import ./picture/trail { Trail }
import ./sound

pub var playground = first_playground()
pub var monitor = Monitor()
pub var trail = Trail()
pub var has_played = false
pub var grip = Grip.throw

// The pointer's hold on the seat, while it has one.
pub var grab: Grab? = none

// The swing that the page opens with.
fn first_playground() -> Playground { Playground() }

pub fn advance(seconds: F64) {
  (before, broken_before) = (@playground.swing, @monitor.broken.size)
  impacts = @playground.advance(seconds)
  @monitor.watch(@playground.swing, impacts, @playground.hand is not none)
  @trail.follow(@playground.swing.seat, seconds)
  for noise in noises.between(before, @playground.swing, impacts) { sound.play(noise) }
  if @monitor.broken.size > broken_before { sound.play(:whistle) }
}

// This hangs a new swing, and so is the only way to lose a wrap without unwinding it.
pub fn start_over() {
  @playground = Playground()
  @monitor = Monitor()
  @trail = Trail()
  @grab = none
}

pub fn choose_grip(chosen: Grip) { @grip = chosen }

pub fn catch_seat(lens: Lens, pointer: Pixel) {
  caught = Grab(@grip, @playground.swing, lens, pointer)
  @playground.hold(caught.hand())
  @grab = caught
  @has_played = true
}

pub fn move_hand(lens: Lens, pointer: Pixel, is_sideways: Bool) {
  if edit @grab is some(held) {
    held.move(@playground.swing, lens, pointer, is_sideways: is_sideways)
    @playground.hold(held.hand())
  }
}

// `speed` is the pointer's, in pixels a second.
pub fn throw_seat(lens: Lens, speed: Pixel) {
  held = @grab else return
  @playground.let_go(held.throw_velocity(@playground.swing, lens, speed))
  @grab = none
}

pub fn drop_seat() {
  if @grab.take() is not none { @playground.let_go(none) }
}

pub fn perform(stunt: Stunt) {
  drop_seat()
  @playground.perform(stunt)
  @has_played = true
}
