#!/usr/bin/env node
// Listens to the built page's beats in Chromium. The rest of the sound's tests are in slow/.
import assert from "node:assert/strict";
import { test } from "node:test";
import {
  assertBetween, assertStruckAt, noRain, pause, play, record, steadyDrips, timeAtTempo, timeOf,
} from "./hearing.mjs";

test("drips ring the upper pan on the beat despite late timers, and its note sinks", async () => {
  const heard = await record({ piece: steadyDrips, seconds: 8 }, noRain, play, ["wait", 8]);
  assert.equal(heard.between(0, 1).peak, 0);
  ["F♯6", "E6", "E6", "D6", "D6", "B5", "B5"].forEach((note, i) => {
    const time = timeOf(2 + i);
    assertStruckAt(heard, time);
    assert.deepEqual(heard.between(time + 0.1, time + 0.3).notes(1), [note]);
  });
});

test("drips that land together ring every metal's note, on the beat at a quick tempo", async () => {
  // A drip lands in each pan on beat 7.
  const notes = { "iron.64": "E3", "copper.64": "B3", "brass.58": "F♯4", "tin.64": "A4" };
  const pans = Object.keys(notes).map((pan, i) => `-h${i}.16.5-p${i + 1}.0.${i}.${pan}.100.down`);
  const piece = `168-major${pans.join("")}`;
  const heard = await record({ piece, seconds: 3 }, noRain, play, ["wait", 3]);
  const time = timeAtTempo(168, 7);
  assertBetween(time, heard.onset, time + 0.01);
  const ringing = heard.between(time + 0.1, time + 0.4);
  for (const note of Object.values(notes)) assertBetween(0.015, ringing.strengthOf(note), 0.3);

  // A pan that rang an octave too low would still have its note as an overtone.
  for (const note of ["E2", "B2", "F♯3", "A3"]) assertBetween(0, ringing.strengthOf(note), 0.005);
});

test("a splash plays a run and a chord, which lasts until the next one takes over", async () => {
  // Four drops land in pan 2 on beat 9, which bends it from E6 to D6. On beat 17 it goes on to B5.
  const piece = "60-major-h4.2.0-p1.0.4.tin.4.100.down-p2.1.4.tin.16.100.down";
  const heard = await record({ piece, seconds: 21 }, noRain, play, ["wait", 17], pause);
  const after = (beat, seconds) => heard.between(timeOf(beat) + 0.1, timeOf(beat) + 0.1 + seconds);
  assert.deepEqual(after(9, 0.2).notes(1, { above: "E5" }), ["E6"]);
  assert.deepEqual(after(9.5, 0.2).notes(1, { above: "E5" }), ["D6"]);
  assert.deepEqual(after(11, 0.8).notes(3), ["D3", "A3", "F♯4"]);
  assert.deepEqual(after(20, 0.8).notes(3), ["B3", "F♯4", "E5"]);
  assertBetween(0, after(20, 0.8).strengthOf("D3"), 0.0001);
});

test("drips keep to their beats as a piece goes round, and its notes begin again", async () => {
  const piece = `${steadyDrips}-r8`;
  const heard = await record({ piece, seconds: 18 }, noRain, play, ["wait", 18]);
  for (const [beat, note] of [[8, "B5"], [10, "F♯6"], [11, "E6"], [16, "B5"], [18, "F♯6"]]) {
    const time = timeOf(beat);
    assertStruckAt(heard, time);
    assert.deepEqual(heard.between(time + 0.1, time + 0.3).notes(1), [note]);
  }
});

test("a splash on the last beat plays its chord and its whole run each time round", async () => {
  // This is Evening shower, where a splash lands in pan 5 on beat 20.
  const steps = [["type", "Repeat after beat", "20"], noRain, play, ["wait", 22.5]];
  const heard = await record({ seconds: 22.5 }, ...steps);
  const strength = (note, from, to) =>
    heard.between(timeAtTempo(168, from), timeAtTempo(168, to)).strengthOf(note);

  for (const splash of [20, 40, 60]) {
    // The run's last note comes with the next beat 1.
    ["F♯4", "E4", "D4"].forEach((note, i) => {
      const beat = splash + i / 2;
      const [before, after] = [strength(note, beat - 0.5, beat), strength(note, beat, beat + 0.5)];
      assertBetween(0.02, after - before, 0.3);
    });

    // The last round's chord is still dying away, so the new one has to swell above it.
    for (const note of ["D3", "A3"]) {
      const before = strength(note, splash - 2.5, splash);
      assertBetween(0.003, strength(note, splash + 1, splash + 3.5) - before, 0.1);
    }
  }
});
