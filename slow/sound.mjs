#!/usr/bin/env node
// Uses the built page in Chromium, and measures what it sends to the speakers. The tests that every
// change has to pass are in test/sound.mjs.
import assert from "node:assert/strict";
import { test } from "node:test";
import {
  assertBetween, assertStruckAt, noRain, pause, play, record, steadyDrips, timeOf,
} from "../test/hearing.mjs";

const tap = (column) => ["click", `Pan 1 on shelf 1, column ${column}`];

test("the first piece can be heard, and doesn't clip", async () => {
  const heard = await record({ seconds: 10 }, play, ["wait", 10]);
  for (let second = 0; second < 10; second++) {
    assertBetween(0.1, heard.between(second, second + 1).peak, 1);
  }
});

test("each metal rings on its pan's note, with an overtone of its own, and dies away", async () => {
  // These sizes are all on A4.
  const metals = [
    ["tin", 64, "E♭6"],
    ["brass", 52, "E6"],
    ["copper", 40, "A6"],
    ["iron", 22, "B♭6"],
  ];

  for (const [metal, size, overtone] of metals) {
    const piece = `60-major-p1.0.4.${metal}.${size}.100.down`;
    const heard = await record({ piece, seconds: 6 }, tap(5));
    assert.deepEqual(heard.between(0.1, 0.3).notes(1), ["A4"]);
    const early = heard.between(0.08, 0.115);
    for (const [, , other] of metals.filter(([name]) => name !== metal)) {
      assertBetween(0, early.strengthOf(other) / early.strengthOf(overtone), 0.2);
    }

    assertBetween(0.1, heard.peak, 1);
    assertBetween(0, heard.between(5, 6).peak, 0.0001);
  }
});

test("the page's first note is struck as hard as a later one", async () => {
  const piece = "60-major-p1.0.4.tin.64.100.down";
  const heard = await record({ piece, seconds: 5 }, tap(5), ["wait", 4], tap(5));
  assertBetween(0.9, heard.between(0, 1).peak / heard.between(4, 5).peak, 1.1);
});

test("however the first sound is made, it has the same shape when it's made again", async () => {
  const piece = "300-major-h4.1.0-p1.0.4.tin.64.100.down";
  const step = ["click", "Play one beat"];
  const ways = [[30, tap(5)], [100, step, step], [80, play, ["wait", 0.3], pause]];
  for (const [volume, ...way] of ways) {
    const steps = [noRain, ["slide", "Volume", volume], ...way, ["click", "Start over"]];
    const heard = await record({ piece, seconds: 5.5 }, ...steps, ["wait", 4], ...way);
    const [first, again] = [heard.between(0, 1.5), heard.between(4, 5.5)];
    for (const time of [0, 0.02, 0.05, 0.1]) {
      const peakOf = (it) => it.between(it.onset + time, it.onset + time + 0.02).peak;
      assertBetween(0.9, peakOf(first) / peakOf(again), 1.1);
    }
  }
});

test("a note rings on under the next one", async () => {
  const piece = "60-major-p1.0.4.brass.52.100.down-p2.1.4.tin.4.100.down";
  const next = ["click", "Pan 2 on shelf 2, column 5"];
  const alone = await record({ piece, seconds: 1 }, tap(5));
  const followed = await record({ piece, seconds: 1 }, tap(5), ["wait", 0.3], next);
  const [before, after] = [alone, followed].map((it) => it.between(0.5, 0.7).strengthOf("A4"));
  assertBetween(0.95, after / before, 1.05);
});

test("the room echoes after a note has ended", async () => {
  const heard = await record({ piece: "60-major-p1.0.4.tin.64.100.down", seconds: 2 }, tap(5));
  assertBetween(0.0005, heard.between(1, 2).peak, 0.02);
});

test("a pan is heard from its own side of the room", async () => {
  // The echo is made of noise, so it favors one ear a little at any one pitch.
  for (const [column, low, high] of [[1, 0, 0.2], [5, 0.3, 0.7], [9, 0.8, 1]]) {
    const piece = `60-major-p1.0.${column - 1}.tin.64.100.down`;
    assertBetween(low, (await record({ piece, seconds: 1 }, tap(column))).balance, high);
  }
});

test("the volume works whether it's set before the first sound or after", async () => {
  const tapAt = (volume) => [["slide", "Volume", volume], ["wait", 0.5], tap(5), ["wait", 2.5]];
  const piece = "60-major-p1.0.4.tin.64.100.down";
  const heard = await record({ piece, seconds: 8 }, ...tapAt(0), ...tapAt(50), ...tapAt(100));
  assert.equal(heard.between(0, 2).peak, 0);
  assertBetween(0.24, heard.between(3, 5).peak / heard.between(6, 8).peak, 0.26);
});

test("the rain is heard softly until it's paused", async () => {
  const heard = await record({ piece: "60-major", seconds: 10 }, play, ["wait", 6], pause);
  assertBetween(0.005, heard.between(5, 6).peak, 0.05);
  assertBetween(0, heard.between(9, 10).peak, 0.0001);
});

test("the beats that a stall missed aren't rushed through", async () => {
  const steps = [noRain, play, ["wait", 1.5], ["stall", 4], ["wait", 2]];
  const heard = await record({ piece: steadyDrips, seconds: 7 }, ...steps);
  assertStruckAt(heard, 5.56);
  assert.deepEqual(heard.between(5.65, 5.85).notes(1), ["E6"]);
  assertBetween(0, heard.between(5.65, 5.85).strengthOf("D6"), 0.001);
});

test("sound comes back after the browser stops it, without the missed beats", async () => {
  const steps = [["wait", 1.5], ["holdSound"], ["wait", 4], ["releaseSound"], ["wait", 2]];
  const heard = await record({ piece: steadyDrips, seconds: 3 }, noRain, play, ...steps);
  assert.deepEqual(heard.between(1.65, 1.85).notes(1), ["B5"]);
  for (const missed of ["E6", "D6"]) {
    assertBetween(0, heard.between(1.65, 1.85).strengthOf(missed), 0.001);
  }
});

test("a run is played to its last note, even while every hole drips", async () => {
  // Sixteen drops land in the iron pan on beat 18.
  let piece = "60-major-h0.1.0-p1.0.0.tin.16.100.down-p10.1.0.iron.64.100.down";
  for (let i = 1; i < 9; i++) piece += `-h${i}.1.0-p${i + 1}.0.${i}.tin.4.100.down`;
  const heard = await record({ piece, seconds: 20 }, noRain, play, ["wait", 20]);
  const run = [18, 18.5, 19, 19.5, 20, 20.5].map(timeOf);
  ["D4", "B3", "A3", "F♯3", "E3", "D3"].forEach((note, i) => {
    assertBetween(0.02, heard.between(run[i] + 0.12, run[i] + 0.4).strengthOf(note), 0.2);
  });
});

test("a spill is heard hitting the floor", async () => {
  // The pan tips on beat 18, and its two drops reach the floor on beat 22.
  const piece = "60-major-h4.16.0-p1.0.4.tin.4.50.down";
  const heard = await record({ piece, seconds: 22 }, noRain, play, ["wait", 22]);
  assertBetween(0, heard.between(20.5, 21).peak, 0.0001);
  assertBetween(0.02, heard.between(21, 22).peak, 0.2);
});

test("a crowded attic doesn't clip at full volume, and old notes are cut short", async () => {
  let piece = "300-major";
  for (let column = 0; column < 9; column++) piece += `-h${column}.1.0`;
  for (let i = 0; i < 36; i++) piece += `-p${i + 1}.${i % 4}.${Math.floor(i / 4)}.iron.4.10.down`;
  const heard = await record({ piece, seconds: 3 }, ["slide", "Volume", 100], play, ["wait", 2.99]);
  assertBetween(0.3, heard.peak, 1);

  // That's four tones for each note of two beats. Left to ring, there would be over a thousand.
  assertBetween(36, heard.tonesAtEnd, 4 * 36 * 2);
});

test("every note is heard, at any tempo, and when beats are stepped through quickly", async () => {
  // Every column splashes 15 drops on beat 17.
  let attic = "";
  for (let i = 0; i < 9; i++) {
    attic += `-h${i}.1.0-p${i + 1}.0.${i}.tin.15.100.down-p${i + 10}.1.${i}.tin.64.100.down`;
  }

  for (const tempo of [60, 168, 300]) {
    await record({ piece: `${tempo}-major${attic}`, seconds: 0.1 }, play, ["wait", 1260 / tempo]);
  }

  const quickSteps = Array(21).fill([["click", "Play one beat"], ["wait", 0.03]]).flat();
  await record({ piece: `60-major${attic}`, seconds: 0.1 }, ...quickSteps, tap(1));
});
