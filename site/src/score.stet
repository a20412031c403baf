// Turns what happened on a beat into the sounds to play.
import ./attic { Attic, Fall, Report, Strike }
import ./layout { Column, Metal, Pan }
import ./pitch { Tuning, steps_per_octave }

// A ring is a struck pan, a swell is one note of a slow chord, and a slosh has no pitch.
pub type Voice = ring(metal: Metal, pitch: F64) | swell(pitch: F64) | slosh

pub data Sound { voice: Voice, column: Column, loudness: F64 = 1.0, beats_late: F64 = 0.0 }

const longest_fill = 6

spec fn is_ring_of(sound: Sound, pan: Pan?) -> Bool {
  sound.voice is :ring(metal, _) and pan?.metal == metal and pan?.spot.column == sound.column
}

spec fn is_heard(strike: Strike, attic: Attic, sounds: [Sound]) -> Bool {
  any sound in sounds { is_ring_of(sound, attic.layout.pans.get(strike.pan)) }
}

// Two pans in a column can be of one metal, so only the note tells which of them rang.
spec fn is_note_of(
  sound: Sound,
  strike: Strike,
  report: Report,
  attic: Attic,
  tuning: Tuning,
) -> Bool {
  pan = attic.layout.pans.get(strike.pan) else return false
  pitch = tuning.pitch_at(tuning.step_of(pan, water_when_struck(strike, report, attic)))
  identical(sound, Sound { voice: :ring(pan.metal, pitch), column: pan.spot.column })
}

spec fn has_note_if_drip(
  strike: Strike,
  report: Report,
  attic: Attic,
  tuning: Tuning,
  sounds: [Sound],
) -> Bool {
  strike.fall.source is not :roof
    or any sound in sounds { is_note_of(sound, strike, report, attic, tuning) }
}

// `attic` is as the reported beat left it.
pub fn sounds_of(report: Report, attic: Attic, tuning: Tuning) -> List<Sound> {
  // Every pan that's struck rings, and nothing else does.
  claim every strike in report.strikes { is_heard(strike, attic, result) }
  claim every sound in result {
    sound.voice is not :ring(_, _)
      or any strike in report.strikes { is_ring_of(sound, attic.layout.pans.get(strike.pan)) }
  }

  // A drip sounds the note of the very pan that it struck.
  claim every strike in report.strikes { has_note_if_drip(strike, report, attic, tuning, result) }

  // With no splash, there's just one ring for each drip, and no other note.
  claim if report.strikes.all(strike => strike.fall.source is :roof) {
    result.count(sound => sound.voice is not :slosh) == report.strikes.size
      and every sound in result {
        sound.voice is :slosh
          or any strike in report.strikes { is_note_of(sound, strike, report, attic, tuning) }
      }
  }

  // A report's order depends on how the attic was built, so everything is put in order of place.
  // That settles each tie, here and when the speaker has to cut notes short.
  strikes = report.strikes.sorted_by(strike => place_order(strike.fall))
  misses = report.misses.sorted_by(place_order)
  spills = report.spills.sorted_by(spill => {
    spot = attic.layout.pans[spill.pan].spot
    (spot.column, spot.shelf)
  })

  // When several splashes land together, the largest leads and the others just ring their pans.
  splashes = strikes.filter(strike => strike.fall.source is not :roof)
  largest = splashes.max_by(strike => strike.fall.drops)

  // Two splashes can be just alike, so the leader is known by its position.
  leader = strikes.find_where(strike => largest == strike)
  var sounds = List<Sound>()
  for at, strike in strikes {
    invariant every earlier in strikes[..at] { is_heard(earlier, attic, sounds) }
    invariant every earlier in strikes[..at] {
      has_note_if_drip(earlier, report, attic, tuning, sounds)
    }

    invariant if leader is none { sounds.count(sound => sound.voice is not :slosh) == at }

    pan = attic.layout.pans[strike.pan]
    step = tuning.step_of(pan, water_when_struck(strike, report, attic))
    if leader == at {
      sounds += fill(pan, step, strike.fall.drops, tuning) + chord(pan, step, tuning)
    } else {
      sounds.push(Sound { voice: :ring(pan.metal, tuning.pitch_at(step)), column: pan.spot.column })
    }
  }

  if spills.max_by(it => it.drops) is some(spill) {
    sounds.push(slosh(attic.layout.pans[spill.pan].spot.column, spill.drops))
  }

  if misses.max_by(it => it.drops) is some(miss) and miss.drops > 1 {
    sounds.push(slosh(miss.column, miss.drops))
  }

  sounds
}

// From the left, and down each column. Two falls that tie even in this sound just alike.
fn place_order(fall: Fall) -> (Int, Int, Bool, Int) {
  (fall.column, fall.level, fall.source is :roof, fall.drops)
}

// A pan that tips is struck first, while it's still full.
fn water_when_struck(strike: Strike, report: Report, attic: Attic) -> Int {
  report.spills.first_where(spill => spill.pan == strike.pan)?.drops else attic.water_in(strike.pan)
}

// A splash patters down the scale to the pan's new note, and more water takes longer.
fn fill(pan: Pan, step: F64, drops: Int, tuning: Tuning) -> List<Sound> {
  count = (1 + drops / 3).clamp(1, longest_fill)
  List.filled_by(count, i => Sound {
    voice: :ring(pan.metal, tuning.pitch_at(step + F64(count - 1 - i))),
    column: pan.spot.column,
    loudness: 0.4 + 0.5 * F64(i + 1) / F64(count),
    beats_late: F64(i) / 2.0,
  })
}

// A splash also sets the whole pan humming, with an open chord on its new note. That's moved to the
// lowest octave, so that it lies under the drips.
fn chord(pan: Pan, step: F64, tuning: Tuning) -> List<Sound> {
  octave = F64(steps_per_octave)
  root = step - (step / octave).floor() * octave
  [0.0, 3.0, 7.0].map(above => Sound {
    voice: :swell(tuning.pitch_at(root + above)),
    column: pan.spot.column,
  })
}

fn slosh(column: Column, drops: Int) -> Sound {
  Sound { voice: :slosh, column, loudness: min(0.3 + F64(drops) / 40.0, 1.0) }
}
