// The page's sounds, which are made from oscillators. They're behind a port so that tests can hear.
import browser
import ./rules/tala { Gesture }

// Times are in seconds since the last `reset`.
pub port Speaker {
  // Silences whatever is sounding or waiting to.
  reset()
  pluck(frequency: F64, at: F64, seconds: F64)
  drone(frequency: F64, at: F64)
  tap(gesture: Gesture, at: F64)
}

// Everything since a reset goes through one `bus`, so that it can all be cut off together.
data Output { context: AudioContext, bus: GainNode, origin: F64 }

var current: Output? = none

pub data WebAudio {}

// This is how long the browser is given to get a sound ready.
const lead_seconds = 0.04

pub WebAudio is Speaker {
  fn reset(self) {
    if not window.supports("AudioContext") { return }

    // A browser allows sound only after a click or a key, so the context isn't made until then.
    context = speaker.current?.context else AudioContext()
    if context.state is not :running { wake(context) }
    if speaker.current is some(last) {
      last.bus.gain.set_target_at_time(0, context.current_time, 0.02)
    }

    bus = GainNode(context)
    bus.connect(context.destination)
    speaker.current = Output { context, bus, origin: context.current_time + lead_seconds }
  }

  // A string is bright as it's struck, and mellows as it rings.
  fn pluck(self, frequency: F64, at: F64, seconds: F64) {
    output = speaker.current else return
    (start, end) = (output.origin + at, output.origin + at + seconds)
    tone = OscillatorNode(output.context, frequency: frequency, type: :sawtooth)
    filter = BiquadFilterNode(output.context, type: :lowpass)
    filter.frequency.set_value_at_time(min(frequency * 9.0, 12_000.0), start)
    filter.frequency.set_target_at_time(frequency * 2.5, start, 0.12)
    volume = GainNode(output.context, gain: 0)
    volume.gain.set_target_at_time(0.26, start, 0.003)
    volume.gain.set_target_at_time(0.04, start + min(0.02, seconds / 2.0), 0.7)
    volume.gain.set_target_at_time(0, end, 0.03)
    output.sound(tone, filter, volume, start, end + 0.3)
  }

  // A tambura's string swells after it's plucked, and its overtones come and go.
  fn drone(self, frequency: F64, at: F64) {
    output = speaker.current else return
    start = output.origin + at
    filter = BiquadFilterNode(output.context, type: :lowpass, frequency: frequency * 2.0, q: 4)
    filter.frequency.set_target_at_time(frequency * 8.0, start, 0.5)
    filter.frequency.set_target_at_time(frequency * 2.0, start + 1.0, 1.0)
    volume = GainNode(output.context, gain: 0)
    volume.gain.set_target_at_time(0.03, start, 0.08)
    volume.gain.set_target_at_time(0, start + 0.6, 1.1)
    output.sound(
      OscillatorNode(output.context, frequency: frequency, type: :sawtooth),
      filter,
      volume,
      start,
      start + 6.0,
    )
  }

  fn tap(self, gesture: Gesture, at: F64) {
    output = speaker.current else return
    start = output.origin + at
    (frequency, loudness) = knock(gesture)
    tone = OscillatorNode(output.context, frequency: frequency, type: :triangle)
    tone.frequency.set_target_at_time(frequency / 2.0, start, 0.02)
    volume = GainNode(output.context, gain: 0)
    volume.gain.set_value_at_time(loudness, start)
    volume.gain.set_target_at_time(0, start, 0.015)
    output.sound(
      tone,
      BiquadFilterNode(output.context, type: :highpass),
      volume,
      start,
      start + 0.2,
    )
  }
}

// A phone suspends the context for a call, or while it's locked. If it refuses to resume, the next
// click tries again.
action wake(context: AudioContext) {
  overlap if running

  await context.resume() catch _ { return }
}

// The frequency and the loudness of each gesture.
table knock(gesture: Gesture) -> (F64, F64) {
  :clap   => (1500.0, 0.45)
  :wave   => (900.0, 0.22)
  :finger => (2400.0, 0.1)
  :silent => (2400.0, 0.0)
}

fn Output.sound(
  self,
  tone: OscillatorNode,
  filter: BiquadFilterNode,
  volume: GainNode,
  start: F64,
  end: F64,
) {
  tone.connect(filter)
  filter.connect(volume)
  volume.connect(@bus)
  tone.start(start)
  tone.stop(end)
}
