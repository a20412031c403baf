// Keeps the beat.
import ./layout { PanNumber }
import ./studio

pub var is_playing = false

// The latest beat on which each pan was struck, and tipped. A new one starts its animation again.
pub var struck_on = Map<PanNumber, Int>()
pub var tipped_on = Map<PanNumber, Int>()

pub live beat_length = 1m / studio.tempo

pub fn toggle() { @is_playing = not @is_playing }

pub fn step() {
  @is_playing = false
  play_beat()
}

pub fn start_over() {
  studio.dry_out()
  @struck_on = Map()
  @tipped_on = Map()
}

task keep_time {
  run while @is_playing

  var due = Clock.monotonic()
  loop {
    play_beat()

    // Each beat is timed from when the last was due, so that late timers don't add up. After a long
    // stall, such as a closed lid, the beats that were missed aren't rushed through.
    now = Clock.monotonic()
    due = (if now - due > @beat_length { now } else { due }) + @beat_length
    await sleep(due - now)
  }
}

fn play_beat() {
  report = studio.advance()
  for strike in report.strikes { @struck_on[strike.pan] = studio.attic.beat }
  for spill in report.spills { @tipped_on[spill.pan] = studio.attic.beat }
}
