// The page's two instruments.
import browser
import ./notes

pub table Voice | volume: F64 | seconds: F64 {
  string        | 0.22        | 1.6
  bell          | 0.05        | 0.9
}

pub port Speaker {
  play(voice: Voice, note: Int)
}

// A browser allows sound only after a click or a key press, so this is made for the first note.
var audio: AudioContext? = none

// A note may wait this long for the sound to start up.
const longest_wait = 500ms

pub data WebAudio {}

pub WebAudio is Speaker {
  fn play(self, voice: Voice, note: Int) { play_if_allowed(voice, note) }
}

// A context that isn't running would save its tones up, and play them all at once when it starts.
action play_if_allowed(voice: Voice, note: Int) {
  restart if running

  if @audio is none and window.supports("AudioContext") { @audio = AudioContext() }
  context = @audio else return
  if context.state != :running {
    if window.supports("UserActivation") and not navigator.user_activation.has_been_active {
      return
    }

    asked = Clock.monotonic()
    await context.resume() catch _ { return }
    if Clock.monotonic() - asked > longest_wait { return }
  }

  start_tone(context, voice, note)
}

fn start_tone(context: AudioContext, voice: Voice, note: Int) {
  now = context.current_time
  tone = OscillatorNode(context, frequency: notes.hertz(note), type: :triangle)
  level = GainNode(context, gain: 0.0)
  level.gain.set_value_at_time(0.0, now)
  level.gain.linear_ramp_to_value_at_time(voice.volume, now + 0.005)
  level.gain.exponential_ramp_to_value_at_time(0.0005, now + voice.seconds)
  tone.connect(level)
  level.connect(context.destination)
  tone.start(now)
  tone.stop(now + voice.seconds)
}
