import ./helpers { pan_on }

fn pitch_of(tuning: Tuning, pan: Pan, water: Int) -> F64 {
  tuning.pitch_at(tuning.step_of(pan, water))
}

expect hertz(69.0) == 440.0 and hertz(57.0) == 220.0

test "a filling pan walks down the scale, and stops at the brim" {
  notes = [0, 3, 4, 8, 12, 16, 99].map(water => Tuning.major.note_of(pan_on(0, 0, 16), water))
  expect notes == ["F♯5", "F♯5", "E5", "D5", "B4", "A4", "A4"]
}

test "every drop bends an untuned pan" (pan: Pan) {
  for water in 0..pan.size {
    expect pitch_of(:untuned, pan, water + 1) < pitch_of(:untuned, pan, water)
  }
}

test "water never raises a note, and every note can be heard" (
  tuning: Tuning,
  pan: Pan,
  water: u8,
) {
  pitch = pitch_of(tuning, pan, water)
  expect pitch_of(tuning, pan, Int(water) + 1) <= pitch
  expect 80.0 < hertz(pitch) < 2000.0
}
