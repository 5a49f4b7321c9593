// The page's sounds, which are made from oscillators. They're behind a port so that tests can hear.
import browser

// Times are in seconds since the last `reset`.
pub port Speaker {
  // Silences whatever is sounding or waiting to.
  reset()
  pluck(frequency: F64, at: F64, seconds: F64)
}

// Everything since a reset goes through one `bus`, so that it can all be cut off together.
data Output { context: AudioContext, bus: GainNode, origin: F64 }

var current: Output? = none

pub data WebAudio {}

// This is how long the browser is given to get a sound ready.
const lead_seconds = 0.04

pub WebAudio is Speaker {
  fn reset(self) {
    if not window.supports("AudioContext") { return }

    // A browser allows sound only after a click or a key, so the context isn't made until then.
    context = speaker.current?.context else AudioContext()
    if speaker.current is some(last) {
      last.bus.gain.set_target_at_time(0, context.current_time, 0.02)
    }

    bus = GainNode(context)
    bus.connect(context.destination)
    speaker.current = Output { context, bus, origin: context.current_time + lead_seconds }
  }

  // A string is bright as it's struck, and mellows as it rings.
  fn pluck(self, frequency: F64, at: F64, seconds: F64) {
    output = speaker.current else return
    (start, end) = (output.origin + at, output.origin + at + seconds)
    tone = OscillatorNode(output.context, frequency: frequency, type: :sawtooth)
    filter = BiquadFilterNode(output.context, type: :lowpass)
    filter.frequency.set_value_at_time(min(frequency * 9.0, 12_000.0), start)
    filter.frequency.set_target_at_time(frequency * 2.5, start, 0.12)
    volume = GainNode(output.context, gain: 0)
    volume.gain.set_target_at_time(0.26, start, 0.003)
    volume.gain.set_target_at_time(0.04, start + min(0.02, seconds / 2.0), 0.7)
    volume.gain.set_target_at_time(0, end, 0.03)
    tone.connect(filter)
    filter.connect(volume)
    volume.connect(output.bus)
    tone.start(start)
    tone.stop(end + 0.3)
  }
}
