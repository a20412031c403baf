import ./helpers { pan_on }
import ./layout { PanSize }

fn pitch_of(tuning: Tuning, pan: Pan, water: Int) -> F64 {
  tuning.pitch_at(tuning.step_of(pan, water))
}

expect hertz(69.0) == 440.0 and hertz(57.0) == 220.0

test "a filling pan walks down the scale, and stops at the brim" {
  notes = [0, 3, 4, 8, 12, 16, 99].map(water => Tuning.major.note_of(pan_on(0, 0, 16), water))
  expect notes == ["F♯5", "F♯5", "E5", "D5", "B4", "A4", "A4"]
}

test "every drop bends an untuned pan, until it tips" (pan: Pan) {
  for water in 0..pan.limit() {
    expect pitch_of(:untuned, pan, water + 1) < pitch_of(:untuned, pan, water)
  }
}

test "water never raises a note, and every note can be heard" (
  tuning: Tuning,
  pan: Pan,
  water: u8,
) {
  pitch = pitch_of(tuning, pan, water)
  expect pitch_of(tuning, pan, Int(water) + 1) <= pitch
  expect 80.0 < hertz(pitch) < 2000.0
}

test "each tuning has its own five notes" {
  (tuning, notes) = each(
    (Tuning.major, "D4 E4 F♯4 A4 B4 D5"),
    (Tuning.minor, "D4 F4 G4 A4 C5 D5"),
    (Tuning.hirajoshi, "D4 E4 F4 A4 B♭4 D5"),
    (Tuning.lydian, "D4 F♯4 G♯4 A4 C♯5 D5"),
  )

  sizes: List<PanSize> = [58, 52, 46, 40, 34, 28]
  expect sizes.map(size => tuning.note_of(pan_on(0, 0, size), 0)).join(" ") == notes
}

// One pan of each size for each number of drops at which it can be set to tip.
fn every_pan_of(metal: Metal) -> List<Pan> {
  var pans = Map<(Int, Int), Pan>()
  for size in 4..=64 {
    for tipping_point in 10..=100 {
      pan = Pan { ..pan_on(0, 0, size), metal, tipping_point }
      pans[(size, pan.limit())] = pan
    }
  }

  pans.values()
}

test "in every tuning, every pan sinks until it tips, and no further" {
  set_time_limit(120s)
  tuning = Tuning.all[each(0..Tuning.all.size)]
  for pan in every_pan_of(Metal.all[each(0..Metal.all.size)]) {
    pitches = List.filled_by(pan.size + 2, water => pitch_of(tuning, pan, water))
    when_tipping = pitches[pan.limit()]
    expect when_tipping < pitches[0]
    expect every water in 1..pitches.size { pitches[water] <= pitches[water - 1] }
    expect pitches[pan.limit()..].all(it => it == when_tipping)
  }
}

test "a pan sinks a step for each quarter of the way to its tipping point" (
  tuning: Tuning,
  pan: Pan,
) {
  for water in 0..=pan.limit() {
    sunk = tuning.step_of(pan, 0) - tuning.step_of(pan, water)
    if tuning == :untuned {
      expect (sunk / 4.0 * F64(pan.limit()) - F64(water)).abs() < 1e-9
    } else {
      expect sunk == F64([1, 2, 3, 4].count(quarters => 4 * water >= quarters * pan.limit()))
    }
  }
}
