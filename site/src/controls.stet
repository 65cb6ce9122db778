// The buttons under the playground, and the keys that do the same or move the camera.
import icons { Icon }
import extra/gestures { Motion }
import widgets/shortcuts
import ./game
import ./grab { Grip }
import ./physics/stunts { Stunt }
import ./play
import ./screen
import ./sound

type Order = grip(Grip) | stunt(Stunt) | look(Motion)

live commands = Grip.all.map(grip => command(:grip(grip), grip.label, "{Int(grip) + 1}"))
  + Stunt.all.map(stunt => command(:stunt(stunt), stunt.label, stunt.shortcut))
  + [
    command(:look(turning_by(120.0)), "Look from the left", "left"),
    command(:look(turning_by(-120.0)), "Look from the right", "right"),
    command(:look(zooming_by(1.125)), "Zoom in", "plus"),
    command(:look(zooming_by(1.125)), "Zoom in", "shift+plus"),
    command(:look(zooming_by(1.0 / 1.125)), "Zoom out", "-"),
  ]

var listener = shortcuts.Listener()

fn command(id: Order, label: Str, keys: Str) -> shortcuts.Command<Order> {
  shortcuts.Command {
    id,
    label,
    keys: shortcuts.Keys.of(keys) else panic("a shortcut is misspelled"),
  }
}

fn turning_by(pixels: F64) -> Motion { Motion { x: 0.0, y: 0.0, dx: pixels } }

fn zooming_by(factor: F64) -> Motion { Motion { x: 0.0, y: 0.0, scale: factor } }

// A key that's held down would start its stunt over and over, and never finish it.
pub fn press_key(event: KeyEvent) {
  if event.repeat { return }
  match @listener.press(event, @commands) {
    some(:grip(grip)) => game.choose_grip(grip)
    some(:stunt(stunt)) => play.perform(stunt)
    some(:look(motion)) => screen.look_around(motion)
    none => return
  }
}

pub view Controls() {
  live performing = game.playground.performance?.stunt

  <div class="controls">
    <div class="grips">
      <div class="segmented" role="group" aria-label="What your hand does">
        for grip in Grip.all {
          <button
            aria-label={grip.label}
            aria-pressed={grip == game.grip}
            on.click={game.choose_grip(grip)}
          >
            {grip.label}<kbd>{Int(grip) + 1}</kbd>
          </button>
        }
      </div>
      <p class="advice">{game.grip.advice}</p>
      <button
        class="sound ghost icon"
        aria-label="Sound"
        aria-pressed={sound.is_on}
        on.click={sound.toggle()}
      >
        <Icon name={if sound.is_on { icons.volume_2 } else { icons.volume_x }}/>
      </button>
    </div>
    <div class="stunts" role="group" aria-label="Stunts">
      for stunt in Stunt.all {
        <button
          aria-label={stunt.label}
          class.running={@performing == stunt}
          on.click={play.perform(stunt)}
        >
          {stunt.label}<kbd>{stunt.shortcut.upper_ascii()}</kbd>
        </button>
      }
    </div>
  </div>
}
