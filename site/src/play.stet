// Each way of playing with the swing, and what's saved for it. A new way changes the game in
// game.stet, and has a function here that then calls `record`. The page calls only that one.
//
// The two are apart for the prover. Each function in game.stet claims that it doesn't move the
// seat, and the prover can't follow that past `progress.sync`.
import ./game
import ./keeper
import ./physics/stunts { Stunt }
import ./picture/camera { Lens, Pixel }
import ./progress

pub fn catch_seat(lens: Lens, pointer: Pixel) {
  game.catch_seat(lens, pointer)
  record(:caught)
}

// `speed` is the pointer's, in pixels a second.
pub fn throw_seat(lens: Lens, speed: Pixel) {
  if game.throw_seat(lens, speed) { record(:let_go) }
}

pub fn drop_seat() {
  if game.drop_seat() { record(:let_go) }
}

pub fn perform(stunt: Stunt) {
  game.perform(stunt)
  record(:pressed)
}

pub fn start_over() {
  game.start_over()
  record(:pressed)
}

// The pointer has caught the seat or let it go, or a button has been pressed.
type Play = caught | let_go | pressed

// The dares go first, so that they get any room that has been freed before the swing does.
fn record(play: Play) {
  match play {
    // A tab that was frozen may not have heard that the dares were forgotten, and has to before a
    // throw begins. This also tries a failed save again.
    :caught => progress.sync()
    :let_go => progress.begin_throw()
    :pressed => {
      progress.clear_news()
      if progress.has_failed_to_save { progress.sync() }
    }
  }

  keeper.keep(game.playground, game.monitor)
}
