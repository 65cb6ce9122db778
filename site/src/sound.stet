// Plays the swing's noises, which are all made from plain tones.
import browser
import ./noises { Noise }

pub var is_on = true

// A browser allows sound only after a click or a key press, so this is made at the first of those.
var audio: AudioContext? = none

// Not every key counts, and a phone call suspends the sound, so each press tries again.
pub action wake() {
  overlap if running

  if @audio is none and window.supports("AudioContext") { @audio = AudioContext() }
  context = @audio else return
  if context.state != :running {
    await context.resume() catch e { Log.line("the sound couldn't start: {e}") }
  }
}

pub fn toggle() { @is_on = not @is_on }

// `pitch` is in hertz, and is multiplied by `bend` over the tone's length.
data Tone {
  pitch: F64,
  volume: F64,
  seconds: F64,
  delay: F64 = 0.0,
  bend: F64 = 1.0,
  attack: F64 = 0.003,
}

pub fn play(noise: Noise) {
  context = @audio else return
  if not @is_on or context.state != :running { return }
  for tone in tones_of(noise) { sound_tone(context, tone) }
}

// Struck metal rings at pitches that aren't in tune with each other.
fn tones_of(noise: Noise) -> List<Tone> {
  match noise {
    :clink => link_ringing(0.025, 0.0)
    :creak(loudness) => [
      Tone { pitch: 880.0, volume: 0.03 * loudness, seconds: 0.4, bend: 1.3, attack: 0.12 },
      Tone { pitch: 1790.0, volume: 0.012 * loudness, seconds: 0.35, bend: 1.27, attack: 0.15 },
    ]
    :crash(loudness) => rattle(loudness)
    :gong(loudness) =>
      [233.0, 641.0, 1254.0].map(pitch => Tone { pitch, volume: 0.09 * loudness, seconds: 0.7 })
    :whistle =>
      [2650.0, 2685.0].map(pitch => Tone { pitch, volume: 0.02, seconds: 0.5, attack: 0.06 })
  }
}

fn rattle(loudness: F64) -> List<Tone> {
  var tones: List<Tone> = [Tone { pitch: 120.0, volume: 0.3 * loudness, seconds: 0.18, bend: 0.5 }]
  for i in 0..6 {
    tones += link_ringing(0.07 * loudness / F64(i + 1), F64(i) * 0.028)
  }

  tones
}

fn link_ringing(volume: F64, delay: F64) -> List<Tone> {
  pitch = 1900.0 + F64(Random.below(1500))
  [
    Tone { pitch, volume, seconds: 0.07, delay },
    Tone { pitch: pitch * 1.58, volume: volume * 0.6, seconds: 0.05, delay },
  ]
}

fn sound_tone(context: AudioContext, tone: Tone) {
  start = context.current_time + tone.delay
  end = start + tone.seconds
  voice = OscillatorNode(context)
  voice.frequency.set_value_at_time(tone.pitch, start)
  voice.frequency.linear_ramp_to_value_at_time(tone.pitch * tone.bend, end)
  envelope = GainNode(context)
  envelope.gain.set_value_at_time(0.0, start)
  envelope.gain.linear_ramp_to_value_at_time(tone.volume, start + tone.attack)
  envelope.gain.exponential_ramp_to_value_at_time(0.0001, end)
  voice.connect(envelope)
  envelope.connect(context.destination)
  voice.start(start)
  voice.stop(end)
}
