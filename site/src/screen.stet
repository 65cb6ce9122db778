// The camera, and the loops that keep the two canvases painted.
import browser
import extra/gestures
import ./game
import ./picture/apparatus
import ./picture/brush { Brush }
import ./picture/camera { Camera, closest }
import ./picture/closeup
import ./picture/hints
import ./picture/park
import ./progress
import ./sound

pub var camera = Camera {}

pub fn look_around(motion: gestures.Motion) {
  @camera.orbit(motion.dx)
  @camera.zoom_by(motion.scale)
}

// Fits a canvas to a camera, with this many of its pixels to each of the page's, and wipes it.
fn fresh_brush(canvas: HTMLCanvasElement, seen_by: Camera, ratio: F64) -> Brush? {
  pen = try canvas.get_context("2d")
  width = (seen_by.width * ratio).to_int_clamped(1, 8192)
  height = (seen_by.height * ratio).to_int_clamped(1, 8192)
  if canvas.width != width { canvas.width = width }
  if canvas.height != height { canvas.height = height }
  pen.set_transform(F64(width) / seen_by.width, 0, 0, F64(height) / seen_by.height, 0, 0)
  pen.clear_rect(0, 0, seen_by.width, seen_by.height)
  Brush { pen, lens: seen_by.lens() }
}

// The park takes too long to paint at every frame. So it's painted from the widest view, with
// pixels to spare, and CSS enlarges it as the camera moves in.
pub fn keep_park_painted(canvas: HTMLCanvasElement) {
  var painted: Camera? = none
  loop {
    _ = await Window.next_frame()
    @camera.width = F64(max(canvas.client_width, 1))
    @camera.height = F64(max(canvas.client_height, 1))
    widest = Camera { ..@camera, closeness: 1.0 }
    if painted == widest { continue }
    painted = widest
    ratio = min(window.device_pixel_ratio * closest, 2.0)
    if fresh_brush(canvas, widest, ratio) is some(brush) {
      park.draw(brush, widest.width, widest.height)
    }
  }
}

pub fn animate(canvas: HTMLCanvasElement) {
  calm = window.match_media("(prefers-reduced-motion: reduce)")
  var last_frame = await Window.next_frame()
  loop {
    now = await Window.next_frame()

    // A hidden tab gets no frames, so a long gap counts as a short one.
    seconds = min(now - last_frame, 100.0) / 1000.0
    last_frame = now
    for noise in game.advance(seconds) { sound.play(noise) }
    if game.playground.flight is some(flight) { progress.credit(flight.earned) }
    if calm.matches { @camera.closeness = 1.0 } else { follow_swing(seconds) }
    ratio = min(window.device_pixel_ratio, 2.0)
    if fresh_brush(canvas, @camera, ratio) is some(brush) { draw_swing(brush, now) }
  }
}

// While the seat is held the camera only backs off, and the seat stays under the pointer as it
// does.
fn follow_swing(seconds: F64) {
  before = @camera.closeness
  @camera.make_room(game.playground.swing.sweep(), seconds)
  held = game.grab else return
  @camera.closeness = min(@camera.closeness, before)
  game.move_hand(@camera.lens(), held.pointer, held.is_sideways)
}

fn draw_swing(brush: Brush, milliseconds: F64) {
  seat = game.playground.swing.seat
  game.trail.draw(brush)
  apparatus.draw(brush, game.playground)
  if game.playground.hand is some(hand) { hints.draw_hand(brush, seat, hand) }
  if (game.grab?.grip else game.grip) == :twist {
    hints.draw_stirring_guide(brush, seat)
  } else if not game.has_played {
    hints.draw_invitation(brush, seat, milliseconds / 1800.0)
  }

  chains = game.playground.swing.chains
  if chains.left.turns != 0 or chains.right.turns != 0 {
    closeup.draw(brush, game.playground, @camera)
  }
}
