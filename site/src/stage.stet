// The part of the page that shows the playground, and what pointers do there.
import browser
import vectors { vec2 }
import extra/gestures
import ./game
import ./grab
import ./play
import ./screen { animate, keep_park_painted, look_around }

var is_hovering = false

// The pointers that are moving the camera.
var pointers = gestures.Pointers.new()

// The pointer that last caught the seat, and how fast it's going.
var holder = 0
var flick = gestures.Flick.new()

fn press(event: PointerEvent) {
  if event.button != 0 or game.grab is not none { return }
  if @pointers.count() > 0 or not is_over_seat(event) {
    @pointers.press(event)
    return
  }

  play.catch_seat(screen.camera.lens(), vec2(event.x, event.y))
  @holder = event.id
  @flick = gestures.Flick.new()
}

fn move(event: PointerEvent) {
  @is_hovering = is_over_seat(event)
  if @pointers.move(event) is some(motion) { look_around(motion) }
  held = game.grab else return
  if event.id != @holder { return }
  (x, y) = (event.x, event.y)
  @flick.add(
    gestures.Motion { x, y, dx: x - held.pointer.x, dy: y - held.pointer.y, pointer_count: 1 },
    event.time_stamp,
  )
  game.move_hand(screen.camera.lens(), vec2(x, y), event.shift)
}

fn lift(event: PointerEvent) {
  @pointers.lift(event)
  if event.id != @holder { return }
  match @flick.speed(event.time_stamp) {
    some((across, down)) => play.throw_seat(screen.camera.lens(), vec2(across, down) * 1000.0)
    none => play.drop_seat()
  }
}

fn cancel(event: PointerEvent) {
  @pointers.cancel(event)
  if event.id == @holder { play.drop_seat() }
}

// A button that's let go in another window is never reported.
task drop_on_leaving {
  loop {
    await Window.wait_for(["blur"])
    play.drop_seat()
    @pointers = gestures.Pointers.new()
  }
}

fn is_over_seat(event: PointerEvent) -> Bool {
  grab.is_on_seat(game.playground.swing, screen.camera.lens(), vec2(event.x, event.y))
}

pub view Stage() {
  <div
    class="stage"
    class.hovering={@is_hovering}
    class.holding={game.grab is not none}
    on.pointerdown={press(event)}
    on.pointermove={move(event)}
    on.pointerup={lift(event)}
    on.pointercancel={cancel(event)}
    on.wheel={
      event.prevent_default()
      look_around(gestures.wheel(event, always_zooms: true))
    }
  >
    <canvas
      class="park"
      aria-hidden="true"
      style.scale={screen.camera.closeness}
      style.transform-origin="50% {screen.camera.anchor().y}px"
      on.mount={await keep_park_painted(element)}
    ></canvas>
    <canvas
      class="swing"
      role="img"
      aria-label="The swing"
      on.mount={await animate(element)}
    ></canvas>
    <p class="tips">
      "Hold Shift to slide the seat along the bar. Look round by dragging or with ← →, and zoom by scrolling or with + −."
    </p>
  </div>
}
