// Records the built page in Chromium, for the scripts that listen to it.
import assert from "node:assert/strict";
import { openWithListener } from "./built_page.mjs";
import { Recording } from "./recording.mjs";

// Opens the piece that has this code, or else the first one, and takes steps from listener.js.
export async function record({ piece, seconds }, ...steps) {
  const tab = await openWithListener(piece, seconds);
  const recorded = tab.run(`record(${JSON.stringify(steps)})`);
  const { ears, tonesAtEnd, cutLengths } = await recorded.finally(tab.close);

  // In every recording, each note has to be heard before it's given its tenth of a second to fade.
  for (const length of cutLengths) assertBetween(0.15, length, Infinity);
  const samples = (ear) => new Float32Array(new Uint8Array(Buffer.from(ear, "base64")).buffer);
  return Object.assign(new Recording(ears.map(samples)), { tonesAtEnd });
}

export function assertBetween(low, value, high) {
  assert(low <= value && value <= high, `${value} isn't between ${low} and ${high}`);
}

export const play = ["click", "Let it rain"];
export const pause = ["click", "Pause"];
export const noRain = ["slide", "Rain", 0];

// Beat 1 is sounded 0.06 s after the click.
export const timeAtTempo = (tempo, beat) => ((beat - 1) * 60) / tempo + 0.06;

// Most of the tests' pieces are at 60 beats a minute.
export const timeOf = (beat) => timeAtTempo(60, beat);

// From beat 2, a drip lands on every beat in a tin pan, which stands over an iron one.
export const steadyDrips = "60-major-h4.1.0-p1.0.4.tin.8.100.left-p2.1.4.iron.64.100.down";

export function assertStruckAt(heard, time) {
  assertBetween(0.05, heard.between(time - 0.05, time + 0.1).onset, 0.06);
}
