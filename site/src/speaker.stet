// The way out to the listener's ears. It's a port, so that tests can hear what the page plays.
import browser
import ./layout { column_count }
import ./pitch { hertz }
import ./score { Sound }
import ./voices

pub port Speaker {
  // Plays a beat's sounds. The next beat is expected `seconds` later.
  play_beat(sounds: [Sound], seconds: F64)
  play_now(sound: Sound)

  // Each is from 0 to 1.
  set_levels(volume: F64, rain: F64)
}

// A beat is sounded this long after it's played, so that a late timer doesn't make it limp.
const lead_seconds = 0.06

var mixer: Mixer? = none
var levels = (0.0, 0.0)

// When the next beat should sound, on the audio clock.
var next_beat = 0.0

pub data WebSpeaker {}

pub WebSpeaker is Speaker {
  fn play_beat(self, sounds: [Sound], seconds: F64) { schedule_beat(sounds, seconds) }

  fn play_now(self, sound: Sound) {
    if wake() is some(awake) { awake.play(sound, awake.context.current_time + 0.01) }
  }

  fn set_levels(self, volume: F64, rain: F64) { keep_levels(volume, rain) }
}

fn schedule_beat(sounds: [Sound], seconds: F64) {
  awake = wake() else return

  // While the audio clock is stopped, beats would pile up and all sound together later.
  if awake.context.state is not :running and @next_beat > 0.0 { return }
  now = awake.context.current_time
  start = if now < @next_beat < now + 2.0 * lead_seconds { @next_beat } else { now + lead_seconds }
  @next_beat = start + seconds
  for sound in sounds { awake.play(sound, start + sound.beats_late * seconds) }
}

fn keep_levels(volume: F64, rain: F64) {
  @levels = (volume, rain)
  if @mixer is some(mixer) { mixer.set_levels(volume, rain) }
}

// A browser allows sound only after a click or a key press, so the mixer waits for the first sound.
fn wake() -> Mixer? {
  if @mixer is none and window.supports("AudioContext") {
    @mixer = Mixer()
    keep_levels(@levels.0, @levels.1)
  }

  if @mixer is some(mixer) and mixer.context.state is not :running { resume(mixer.context) }
  @mixer
}

// If the browser refuses, the next sound asks again.
action resume(context: AudioContext) {
  restart if running

  await context.resume() catch _ {}
}

data Mixer {
  context: AudioContext,
  room: GainNode,
  rain: GainNode,
  volume: GainNode,
  hiss: AudioBuffer,
}

fn Mixer.new() -> Mixer {
  context = AudioContext()
  volume = GainNode(context, gain: 0)
  volume.connect(context.destination)
  limiter = DynamicsCompressorNode(context, threshold: -12, knee: 8, ratio: 16, attack: 0.002)
  limiter.connect(volume)
  hiss = voices.noise(context, 4.0, _ => 1.0)
  Mixer {
    context,
    room: echoing_room(context, limiter),
    rain: rain_on_roof(limiter, hiss),
    volume,
    hiss,
  }
}

fn echoing_room(context: AudioContext, output: AudioNode) -> GainNode {
  room = GainNode(context)
  echo = ConvolverNode(context, buffer: voices.noise(context, 2.6, part => (1.0 - part).pow(3.0)))
  echo_level = GainNode(context, gain: 0.5)
  room.connect(output)
  room.connect(echo)
  echo.connect(echo_level)
  echo_level.connect(output)
  room
}

fn rain_on_roof(output: AudioNode, hiss: AudioBuffer) -> GainNode {
  source = AudioBufferSourceNode(output.context, buffer: hiss, loop_value: true)
  roof = BiquadFilterNode(output.context, type: :bandpass, frequency: 700, q: 0.5)
  level = GainNode(output.context, gain: 0)
  source.connect(roof)
  roof.connect(level)
  level.connect(output)
  source.start()
  level
}

// Levels are squared, since the ear hears that as an even slope.
fn Mixer.set_levels(self, volume: F64, rain: F64) {
  @volume.gain.set_target_at_time(volume * volume, @context.current_time, 0.01)
  @rain.gain.set_target_at_time(0.12 * rain * rain, @context.current_time, 0.3)
}

// A sound comes from the side of the room that its column is on.
fn Mixer.play(self, sound: Sound, start: F64) {
  side = StereoPannerNode(@context, pan: 1.4 * (F64(sound.column) / F64(column_count - 1) - 0.5))
  output = GainNode(@context, gain: sound.loudness)
  output.connect(side)
  side.connect(@room)
  match sound.voice {
    :ring(metal, pitch) => voices.ring(output, start, metal, hertz(pitch))
    :swell(pitch) => voices.swell(output, start, hertz(pitch))
    :slosh => voices.slosh(output, start, @hiss)
  }
}
