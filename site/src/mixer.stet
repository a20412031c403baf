// Joins the voices, the room's echo and the rain, on their way to the browser's output.
import browser
import ./layout { column_count }
import ./pitch { hertz }
import ./score { Sound }
import ./voices

pub data Mixer {
  context: AudioContext,
  room: GainNode,
  rain: GainNode,
  volume: GainNode,
  hiss: AudioBuffer,
}

pub fn Mixer.new(first_volume: F64) -> Mixer {
  context = AudioContext()
  volume = GainNode(context, gain: first_volume * first_volume)
  volume.connect(context.destination)
  limiter = DynamicsCompressorNode(context, threshold: -12, knee: 8, ratio: 16, attack: 0.002)
  limiter.connect(volume)

  // A new limiter starts out shut, and would muffle the first note unless it opened at once.
  limiter.release.set_value_at_time(0, 0)
  limiter.release.set_value_at_time(0.25, 0.05)

  hiss = voices.noise(context, 4.0, _ => 1.0)
  Mixer {
    context,
    room: echoing_room(context, limiter),
    rain: rain_on_roof(limiter, hiss),
    volume,
    hiss,
  }
}

fn echoing_room(context: AudioContext, output: AudioNode) -> GainNode {
  room = GainNode(context)
  echo = ConvolverNode(context, buffer: voices.noise(context, 2.6, part => (1.0 - part).pow(3.0)))
  echo_level = GainNode(context, gain: 0.5)
  room.connect(output)
  room.connect(echo)
  echo.connect(echo_level)
  echo_level.connect(output)
  room
}

fn rain_on_roof(output: AudioNode, hiss: AudioBuffer) -> GainNode {
  source = AudioBufferSourceNode(output.context, buffer: hiss, loop_value: true)
  roof = BiquadFilterNode(output.context, type: :bandpass, frequency: 700, q: 0.5)
  level = GainNode(output.context, gain: 0)
  source.connect(roof)
  roof.connect(level)
  level.connect(output)
  source.start()
  level
}

// Levels are squared, since the ear hears that as an even slope.
pub fn Mixer.set_levels(self, volume: F64, rain: F64) {
  @volume.gain.set_target_at_time(volume * volume, @context.current_time, 0.01)
  @rain.gain.set_target_at_time(0.12 * rain * rain, @context.current_time, 0.3)
}

// A sound comes from the side of the room that its column is on.
pub fn Mixer.play(self, sound: Sound, start: F64) -> Playing {
  side = StereoPannerNode(@context, pan: 1.4 * (F64(sound.column) / F64(column_count - 1) - 0.5))
  output = GainNode(@context, gain: sound.loudness)
  output.connect(side)
  side.connect(@room)
  sources = match sound.voice {
    :ring(metal, pitch) => voices.ring(output, start, metal, hertz(pitch))
    :swell(pitch) => voices.swell(output, start, hertz(pitch))
    :slosh => voices.slosh(output, start, @hiss)
  }

  Playing { start, output, sources }
}

// A sound that has been handed to the browser.
pub type Playing {
  pub readonly start: F64,
  output: GainNode,
  sources: List<AudioScheduledSourceNode>,
}

pub fn Playing.fade(self, start: F64, seconds: F64) {
  @output.gain.set_target_at_time(0, start, seconds / 6.0)
  for source in @sources { source.stop(start + seconds) }
}
