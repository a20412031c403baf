// Keeps the beat.
import ./layout { Cue, PanNumber }
import ./score { Sound, sounds_of }
import ./speaker { Speaker }
import ./studio

// How many beats are heard before a cue.
const lead_in = 8

pub var is_playing = false

// How loud everything is, and the rain on the roof, in percent.
pub var volume = 80
pub var rain = 50

pub live beat_length = 1m / studio.tempo

pub fn set_volume(percent: Int) { @volume = percent }
pub fn set_rain(percent: Int) { @rain = percent }
pub fn toggle() { @is_playing = not @is_playing }

pub fn step() {
  @is_playing = false
  play_beat()
}

pub fn hear(cue: Cue) {
  first_heard = max(cue - lead_in, 1)
  studio.start_over()
  studio.skip(first_heard - 1)
  if @is_playing { keep_time.restart() } else { @is_playing = true }
}

// Lets the listener hear a pan's note. While the rain plays, only water sounds the pans.
pub fn tap(number: PanNumber) {
  if @is_playing { return }
  pan = studio.layout.pans.get(number) else return
  pitch = studio.tuning.pitch_at(studio.tuning.step_of(pan, studio.attic.water_in(number)))
  Speaker.play_now(Sound { voice: :ring(pan.metal, pitch), column: pan.spot.column })
}

task follow_levels {
  restart on @volume, @rain, @is_playing

  Speaker.set_levels(F64(@volume) / 100.0, if @is_playing { F64(@rain) / 100.0 } else { 0.0 })
}

task keep_time {
  run while @is_playing

  var due = Clock.monotonic()
  loop {
    play_beat()

    // Each beat is timed from when the last was due, so that late timers don't add up. After a long
    // stall, such as a closed lid, the beats that were missed aren't rushed through.
    now = Clock.monotonic()
    due = (if now - due > @beat_length { now } else { due }) + @beat_length
    await sleep(due - now)
  }
}

fn play_beat() {
  report = studio.play()
  Speaker.play_beat(sounds_of(report, studio.attic, studio.tuning), 60.0 / F64(studio.tempo))
}
