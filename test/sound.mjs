#!/usr/bin/env node
// Uses the built page in Chromium, and measures what it sends to the speakers.
import assert from "node:assert/strict";
import { readFile } from "node:fs/promises";
import { after, test } from "node:test";
import { serve, startChromium } from "./chromium.mjs";
import { Recording, sampleRate } from "./recording.mjs";

const listener = await readFile(new URL("listener.js", import.meta.url), "utf8");
const site = await serve(process.env.SITE);
const chromium = await startChromium();
after(async () => {
  await chromium.close();
  site.close();
});

// Opens the piece that has this code, or else the first one, and takes steps from listener.js.
async function record({ piece, seconds }, ...steps) {
  const tab = await chromium.openTab(
    piece ? `${site.address}/?attic=${piece}` : site.address,
    `window.recording = ${JSON.stringify({ seconds, sampleRate })};\n${listener}`,
  );

  const ears = await tab.run(`record(${JSON.stringify(steps)})`).finally(tab.close);
  const samples = (ear) => new Float32Array(new Uint8Array(Buffer.from(ear, "base64")).buffer);
  return new Recording(ears.map(samples));
}

function assertBetween(low, value, high) {
  assert(low <= value && value <= high, `${value} isn't between ${low} and ${high}`);
}

const play = ["click", "Let it rain"];
const tap = (column) => ["click", `Pan 1 on shelf 1, column ${column}`];

test("the first piece can be heard, and doesn't clip", async () => {
  const heard = await record({ seconds: 10 }, play, ["wait", 10]);
  for (let second = 0; second < 10; second++) {
    assertBetween(0.1, heard.between(second, second + 1).peak, 1);
  }
});

test("each metal rings on its pan's note, with an overtone of its own, and dies away", async () => {
  // These sizes are all on A4.
  const metals = [
    ["tin", 64, "E♭6"],
    ["brass", 52, "E6"],
    ["copper", 40, "A6"],
    ["iron", 22, "B♭6"],
  ];

  for (const [metal, size, overtone] of metals) {
    const piece = `60-major-p1.0.4.${metal}.${size}.100.down`;

    // The page's very first note is softer, since the limiter and the volume are still fading in.
    const heard = (await record({ piece, seconds: 12 }, tap(5), ["wait", 6], tap(5))).between(6, 12);
    assert.deepEqual(heard.between(0.1, 0.3).notes(1), ["A4"]);
    const early = heard.between(0.08, 0.115);
    for (const [, , other] of metals.filter(([name]) => name !== metal)) {
      assertBetween(0, early.strengthOf(other) / early.strengthOf(overtone), 0.2);
    }

    assertBetween(0.1, heard.peak, 1);
    assertBetween(0, heard.between(5, 6).peak, 0.0001);
  }
});

test("a pan is heard from its own side of the room", async () => {
  // The echo is made of noise, so it favors one ear a little at any one pitch.
  for (const [column, low, high] of [[1, 0, 0.2], [5, 0.3, 0.7], [9, 0.8, 1]]) {
    const piece = `60-major-p1.0.${column - 1}.tin.64.100.down`;
    assertBetween(low, (await record({ piece, seconds: 1 }, tap(column))).balance, high);
  }
});

test("the volume works whether it's set before the first sound or after", async () => {
  const tapAt = (volume) => [["slide", "Volume", volume], ["wait", 0.5], tap(5), ["wait", 2.5]];
  const piece = "60-major-p1.0.4.tin.64.100.down";
  const heard = await record({ piece, seconds: 8 }, ...tapAt(0), ...tapAt(50), ...tapAt(100));
  assert.equal(heard.between(0, 2).peak, 0);
  assertBetween(0.24, heard.between(3, 5).peak / heard.between(6, 8).peak, 0.26);
});

test("the rain is heard softly until it's paused", async () => {
  const heard = await record({ piece: "60-major", seconds: 10 }, play, ["wait", 6], ["click", "Pause"]);
  assertBetween(0.005, heard.between(5, 6).peak, 0.05);
  assertBetween(0, heard.between(9, 10).peak, 0.0001);
});
