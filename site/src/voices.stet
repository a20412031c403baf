// Makes each voice out of sine waves and noise. Times are in seconds, on the audio clock.
import browser
import random
import ./layout { Metal }

pub type Sources = List<AudioScheduledSourceNode>

// One of the frequencies that a pan rings at, as a multiple of its note's.
data Partial { ratio: F64, level: F64, seconds: F64 }

fn partials(metal: Metal) -> List<Partial> {
  rows = match metal {
    :tin => [(1.0, 0.6, 0.9), (2.76, 0.24, 0.4), (5.4, 0.12, 0.15), (8.93, 0.07, 0.05)]
    :brass => [(1.0, 0.65, 3.2), (2.0, 0.26, 2.2), (3.01, 0.12, 1.2), (5.43, 0.07, 0.25)]
    :copper => [(1.0, 0.9, 1.9), (2.004, 0.34, 1.1), (3.98, 0.1, 0.35), (6.2, 0.05, 0.08)]
    :iron => [(1.0, 0.8, 3.8), (1.007, 0.3, 3.0), (2.32, 0.26, 0.9), (4.25, 0.16, 0.25)]
  }

  rows.map(((ratio, level, seconds)) => Partial { ratio, level, seconds })
}

// The note starts a little sharp and settles, as it does when the water in a real pan is stirred.
pub fn ring(output: AudioNode, start: F64, metal: Metal, hertz: F64) -> Sources {
  var tones: Sources = []
  for partial in partials(metal) {
    tone = OscillatorNode(output.context, frequency: hertz * partial.ratio)
    tone.detune.set_value_at_time(55, start)
    tone.detune.linear_ramp_to_value_at_time(0, start + 0.08)
    tone.connect(envelope(output, start, 0.26 * partial.level, 0.003, partial.seconds))
    tone.start(start)
    tone.stop(start + partial.seconds)
    tones.push(tone)
  }

  tones
}

// Two tones that are slightly apart beat slowly against each other.
pub fn swell(output: AudioNode, start: F64, hertz: F64) -> Sources {
  var tones: Sources = []
  seconds = 24.0
  shape = envelope(output, start, 0.04, 0.9, seconds)
  for cents in [-4, 4] {
    tone = OscillatorNode(output.context, frequency: hertz, detune: cents, type: :triangle)
    tone.connect(shape)
    tone.start(start)
    tone.stop(start + seconds)
    tones.push(tone)
  }

  tones
}

pub fn slosh(output: AudioNode, start: F64, hiss: AudioBuffer) -> Sources {
  seconds = 1.1
  source = AudioBufferSourceNode(output.context, buffer: hiss)
  filter = BiquadFilterNode(output.context, type: :bandpass, q: 1.6)
  filter.frequency.set_value_at_time(2200, start)
  filter.frequency.exponential_ramp_to_value_at_time(350, start + seconds)
  source.connect(filter)
  filter.connect(envelope(output, start, 0.3, 0.09, seconds))
  source.start(start)
  source.stop(start + seconds)
  [source]
}

// Rises to `peak` in `attack` seconds, and has died away by `seconds`.
fn envelope(output: AudioNode, start: F64, peak: F64, attack: F64, seconds: F64) -> GainNode {
  node = GainNode(output.context, gain: 0)
  node.gain.set_value_at_time(0, start)
  node.gain.linear_ramp_to_value_at_time(peak, start + attack)
  node.gain.exponential_ramp_to_value_at_time(0.0003, start + seconds)
  node.connect(output)
  node
}

// Stereo white noise. `level_at` is given how far through it a sample is, from 0 to 1.
pub fn noise(context: AudioContext, seconds: F64, level_at: fn(F64) -> F64) -> AudioBuffer {
  length = (seconds * context.sample_rate).round().to_int() else panic("noise is short")
  buffer = AudioBuffer(length: length, number_of_channels: 2, sample_rate: context.sample_rate)
  var dice = random.new(1)
  for channel in 0..2 {
    samples =
      List.filled_by(length, i => F32((2.0 * dice.float() - 1.0) * level_at(F64(i) / F64(length))))
    buffer.copy_to_channel(samples, channel)
  }

  buffer
}
