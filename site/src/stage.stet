// The canvases that the playground is drawn on, and the camera that looks at it.
import browser
import extra/gestures
import ./game
import ./picture/apparatus
import ./picture/brush { Brush }
import ./picture/camera { Camera }
import ./picture/park

var camera = Camera {}
var pointers = gestures.Pointers.new()

// Fits a canvas to the camera's size and the screen's sharpness, and wipes it.
fn fresh_brush(canvas: HTMLCanvasElement) -> Brush? {
  pen = try canvas.get_context("2d")
  ratio = min(window.device_pixel_ratio, 2.0)
  (width, height) = (
    (@camera.width * ratio).to_int_clamped(1, 8192),
    (@camera.height * ratio).to_int_clamped(1, 8192),
  )
  if canvas.width != width { canvas.width = width }
  if canvas.height != height { canvas.height = height }
  pen.set_transform(ratio, 0, 0, ratio, 0, 0)
  pen.clear_rect(0, 0, @camera.width, @camera.height)
  Brush { pen, lens: @camera.lens() }
}

fn keep_park_painted(canvas: HTMLCanvasElement) {
  var painted: Camera? = none
  loop {
    _ = await Window.next_frame()
    @camera.width = F64(canvas.client_width)
    @camera.height = F64(canvas.client_height)
    if painted == @camera { continue }
    painted = @camera
    if fresh_brush(canvas) is some(brush) { park.draw(brush, @camera.width, @camera.height) }
  }
}

fn animate(canvas: HTMLCanvasElement) {
  var last_frame = await Window.next_frame()
  loop {
    now = await Window.next_frame()

    // A hidden tab gets no frames, so a long gap counts as a short one.
    game.advance(min(now - last_frame, 100.0) / 1000.0)
    last_frame = now
    if fresh_brush(canvas) is some(brush) { apparatus.draw(brush, game.playground) }
  }
}

fn look_around(motion: gestures.Motion) {
  @camera.orbit(motion.dx)
  @camera.zoom_by(motion.scale)
}

pub view Stage() {
  <div
    class="stage"
    on.pointerdown={@pointers.press(event)}
    on.pointermove={if @pointers.move(event) is some(motion) { look_around(motion) }}
    on.pointerup={@pointers.lift(event)}
    on.pointercancel={@pointers.cancel(event)}
    on.wheel={
      event.prevent_default()
      look_around(gestures.wheel(event, always_zooms: true))
    }
  >
    <canvas class="park" aria-hidden="true" on.mount={await keep_park_painted(element)}></canvas>
    <canvas
      class="swing"
      role="img"
      aria-label="The swing"
      on.mount={await animate(element)}
    ></canvas>
  </div>
}
