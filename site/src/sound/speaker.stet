// The page's two instruments.
import browser
import ./notes

pub table Voice | volume: F64 | seconds: F64 {
  string        | 0.22        | 1.6
  bell          | 0.05        | 0.9
}

pub port Speaker {
  play(voice: Voice, note: Int)
}

// A browser allows sound only after a click or a key press, so this is made for the first note.
var audio: AudioContext? = none

pub data WebAudio {}

pub WebAudio is Speaker {
  fn play(self, voice: Voice, note: Int) {
    if speaker.audio is none and window.supports("AudioContext") { speaker.audio = AudioContext() }
    context = speaker.audio else return
    now = context.current_time
    tone = OscillatorNode(context, frequency: notes.hertz(note), type: :triangle)
    level = GainNode(context, gain: 0.0)
    level.gain.set_value_at_time(0.0, now)
    level.gain.linear_ramp_to_value_at_time(voice.volume, now + 0.005)
    level.gain.exponential_ramp_to_value_at_time(0.0005, now + voice.seconds)
    tone.connect(level)
    level.connect(context.destination)
    tone.start(now)
    tone.stop(now + voice.seconds)
  }
}
