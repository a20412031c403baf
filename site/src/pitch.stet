// A pan's note. Its metal sets the register, a larger pan is lower, and water bends it lower still.
// A pitch is a MIDI number, so 60 is middle C and a semitone is 1.
import ./layout { Metal, Pan, largest_size }

pub table Tuning | label: Str {
  major          | "Major scale"
  minor          | "Minor scale"
  hirajoshi      | "Hirajōshi scale"
  lydian         | "Lydian scale"
  untuned        | "Untuned"
}

const root_pitch = 50.0
pub const steps_per_octave = 5

// A pan is one step of the scale lower for this much more size.
const size_per_step = 6.0
const steps_when_tipping = 4.0

// The semitones above the root of each step in an octave.
table semitones(tuning: Tuning) -> [F64; 5] {
  :major     => [0.0, 2.0, 4.0, 7.0, 9.0]
  :minor     => [0.0, 3.0, 5.0, 7.0, 10.0]
  :hirajoshi => [0.0, 2.0, 3.0, 7.0, 8.0]
  :lydian    => [0.0, 4.0, 6.0, 7.0, 11.0]
  :untuned   => [0.0, 2.4, 4.8, 7.2, 9.6]
}

table lowest_step(metal: Metal) -> F64 {
  :iron   => 1.0
  :copper => 4.0
  :brass  => 6.0
  :tin    => 8.0
}

// The pan's place in the scale. Only an untuned pan sounds between two steps.
pub fn Tuning.step_of(self, pan: Pan, water: Int) -> F64 {
  rise = F64(largest_size - pan.size) / size_per_step
  bend = F64(min(water, pan.limit())) * steps_when_tipping / F64(pan.limit())
  lowest_step(pan.metal)
    + (if self == :untuned { rise - bend } else { rise.floor() - bend.floor() })
}

pub fn Tuning.pitch_at(self, step: F64) -> F64 {
  whole = step.floor().to_int() else panic("a step is a small number")
  scale = semitones(self)
  octaves = F64(whole.floor_div(steps_per_octave))
  root_pitch
    + 12.0 * octaves
    + scale[whole.floor_mod(steps_per_octave)]
    + (step - step.floor()) * scale[1]
}

const note_names: List<Text> = ["C", "C♯", "D", "E♭", "E", "F", "F♯", "G", "G♯", "A", "B♭", "B"]

// The name of the note that's nearest to the pan's, such as "F♯4".
pub fn Tuning.note_of(self, pan: Pan, water: Int) -> Text {
  nearest = @pitch_at(@step_of(pan, water)).round().to_int_clamped(0, 127)
  "{note_names[nearest % 12]}{nearest / 12 - 1}"
}

pub fn hertz(pitch: F64) -> F64 { 440.0 * 2.0.pow((pitch - 69.0) / 12.0) }
