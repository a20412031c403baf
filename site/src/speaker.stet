// The way out to the listener's ears. It's a port, so that tests can hear what the page plays.
import browser
import ./mixer { Mixer, Playing }
import ./score { Sound }

pub port Speaker {
  // Plays a beat's sounds. The next beat is expected `seconds` later.
  play_beat(sounds: [Sound], seconds: F64)
  play_now(sound: Sound)

  // Each is from 0 to 1.
  set_levels(volume: F64, rain: F64)
}

// A beat is sounded this long after it's played, so that a late timer doesn't make it limp.
const lead_seconds = 0.06

// In a crowded attic the oldest notes are cut short, or the browser would fall behind and stutter.
const most_ringing = 16

// Even then, a note sounds for this many seconds before it fades.
const shortest_note = 0.06

var output: Mixer? = none
var ringing = List<Playing>()
var chord = List<Playing>()
var levels = (0.0, 0.0)

// When the next beat should sound, on the audio clock.
var next_beat = 0.0

pub data WebSpeaker {}

pub WebSpeaker is Speaker {
  fn play_beat(self, sounds: [Sound], seconds: F64) { schedule_beat(sounds, seconds) }

  fn play_now(self, sound: Sound) {
    if wake() is some(awake) { play(awake, [sound], awake.context.current_time + 0.01, 0.0) }
  }

  fn set_levels(self, volume: F64, rain: F64) { keep_levels(volume, rain) }
}

fn schedule_beat(sounds: [Sound], seconds: F64) {
  awake = wake() else return

  // While the audio clock is stopped, beats would pile up and all sound together later.
  if awake.context.state is not :running and @next_beat > 0.0 { return }
  now = awake.context.current_time
  start = if now < @next_beat < now + 2.0 * lead_seconds { @next_beat } else { now + lead_seconds }
  @next_beat = start + seconds
  play(awake, sounds, start, seconds)
}

fn play(awake: Mixer, sounds: [Sound], start: F64, beat_seconds: F64) {
  // A run's notes are handed over together, but start over the next few beats.
  @ringing.sort_with((a, b) => a.start < b.start)
  while @ringing.size > most_ringing and @ringing[0].start + shortest_note <= start {
    @ringing.remove(0).fade(start, 0.1)
  }

  // A new chord takes over from the last.
  if sounds.any(sound => sound.voice is :swell(_)) {
    for note in @chord { note.fade(start, 1.5) }
    @chord = []
  }

  for sound in sounds {
    playing = awake.play(sound, start + sound.beats_late * beat_seconds)
    if sound.voice is :swell(_) { @chord.push(playing) } else { @ringing.push(playing) }
  }
}

fn keep_levels(volume: F64, rain: F64) {
  @levels = (volume, rain)
  if @output is some(made) { made.set_levels(volume, rain) }
}

// A browser allows sound only after a click or a key press, so the mixer waits for the first sound.
fn wake() -> Mixer? {
  if @output is none and window.supports("AudioContext") {
    @output = Mixer(@levels.0)
    keep_levels(@levels.0, @levels.1)
  }

  if @output is some(made) and made.context.state is not :running { resume(made.context) }
  @output
}

// If the browser refuses, the next sound asks again.
action resume(context: AudioContext) {
  restart if running

  await context.resume() catch _ {}
}
