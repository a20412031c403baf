// Measures a stereo recording. Times are in seconds, and pitches are MIDI numbers.
export const sampleRate = 44100;

const noteNames = ["C", "C♯", "D", "E♭", "E", "F", "F♯", "G", "G♯", "A", "B♭", "B"];
const pitches = Array.from({ length: 80 }, (_, i) => 36 + i);
const nameOf = (pitch) => `${noteNames[pitch % 12]}${Math.floor(pitch / 12) - 1}`;
const pitchOf = (note) => pitches.find((pitch) => nameOf(pitch) === note);
const energy = (samples) => samples.reduce((sum, sample) => sum + sample * sample, 0);

export class Recording {
  constructor(ears) {
    this.ears = ears;
  }

  between(from, to) {
    return new Recording(this.ears.map((ear) => ear.subarray(from * sampleRate, to * sampleRate)));
  }

  // The speaker clips at 1.
  get peak() {
    const peaks = this.ears.map((ear) => ear.reduce((top, it) => Math.max(top, Math.abs(it)), 0));
    return Math.max(...peaks);
  }

  // The right ear's share of the sound, from 0 to 1.
  get balance() {
    const [left, right] = this.ears.map(energy);
    return right / (left + right);
  }

  // The amplitude of one note, such as "F♯4", through a Hann window.
  strengthOf(note) {
    const turn = (2 * Math.PI * 440 * 2 ** ((pitchOf(note) - 69) / 12)) / sampleRate;
    const [left, right] = this.ears;
    let [x, y] = [0, 0];
    for (let i = 0; i < left.length; i++) {
      const sample = (left[i] + right[i]) * (1 - Math.cos((2 * Math.PI * i) / left.length));
      x += sample * Math.cos(turn * i);
      y += sample * Math.sin(turn * i);
    }

    return Math.hypot(x, y) / left.length;
  }

  // The `count` strongest notes, from low to high.
  notes(count, { above = "C2" } = {}) {
    const sought = pitches.filter((pitch) => pitch > pitchOf(above));
    const heard = sought.map((pitch) => ({ pitch, strength: this.strengthOf(nameOf(pitch)) }));
    const strongest = heard.sort((a, b) => b.strength - a.strength).slice(0, count);
    return strongest.sort((a, b) => a.pitch - b.pitch).map(({ pitch }) => nameOf(pitch));
  }

  // When the first sound is heard.
  get onset() {
    return this.ears[0].findIndex((sample) => Math.abs(sample) > 0.02) / sampleRate;
  }
}
