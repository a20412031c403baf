#!/usr/bin/env node
// Searches for plans in the built page, with real workers and a real clock. It prints the times.
import assert from "node:assert/strict";
import { test } from "node:test";
import { openPiece } from "./built_page.mjs";
import { serve } from "./chromium.mjs";

// This runs in the tab.
function addHelpers() {
  const until = async (find) => {
    while (!find()) await new Promise((done) => setTimeout(done, 5));
    return find();
  };

  const button = (label) =>
    [...document.querySelectorAll("button")].find((it) => (it.ariaLabel ?? it.textContent) === label);

  window.text = (selector) => document.querySelector(selector).innerText.replace(/\n+/g, " ");
  window.beat = () => Number(text(".beat").split(" ")[1]);
  window.answer = () => until(() => !/^(Find|Looking)/.test(text(".plan")) && text(".plan"));
  window.click = async (label) => {
    (await until(() => button(label))).click();
    await new Promise((done) => setTimeout(done));
  };
}

async function open(piece, from) {
  const tab = await openPiece(piece, `(${addHelpers})()`, from);
  return { ...tab, click: (label) => tab.run(`click("${label}")`) };
}

// A hole drips on each beat straight into pan 1, whose cue comes with the 503rd drip. That's prime,
// so no size fits it. Twelve pans and six holes are upstream, but their water would have to pass
// two pans that are too large to tip. So there's no plan, and nothing cuts the search short.
function hardestPiece() {
  const parts = ["60-major", "p1.3.4.tin.64.100.down.507"];
  let number = 1;
  for (let column = 0; column < 9; column++) {
    parts.push(`h${column}.${column === 4 ? 1 : 16}.0`);
    for (let shelf = 0; shelf < 4 && column !== 4; shelf++) {
      const inward = column < 4 ? "right" : "left";
      const pour = Math.abs(column - 4) === 1 && shelf < 2 ? "down" : inward;
      parts.push(`p${++number}.${shelf}.${column}.tin.64.100.${pour}`);
    }
  }

  return parts.join("-");
}

test("the music and the controls carry on through the hardest search", async (t) => {
  const tab = await open(hardestPiece());
  for (const label of ["Select pan 1", "Let it rain", "Find a plan"]) await tab.click(label);
  const [start, firstBeat] = [performance.now(), await tab.run("beat()")];
  for (const label of ["Select pan 2", "Select pan 1"]) await tab.click(label);
  assert.equal(await tab.run(`text(".plan")`), "Looking for a plan…");

  assert.equal(await tab.run("answer()"), "Found no plan for beat 507.");
  const [seconds, lastBeat] = [(performance.now() - start) / 1000, await tab.run("beat()")];
  t.diagnostic(`${seconds.toFixed(1)} s, with ${lastBeat - firstBeat} beats`);
  assert.ok(lastBeat - firstBeat >= seconds - 2);
  await tab.close();
});

test("an edit stops a long search, and a ready-made attic then gets its plan", async (t) => {
  const tab = await open(hardestPiece());
  for (const label of ["Select pan 1", "Find a plan", "Iron"]) await tab.click(label);
  assert.equal(await tab.run(`text(".plan")`), "Find a plan");

  for (const label of ["Attics", "Downpour", "Select pan 10"]) await tab.click(label);
  await tab.run(`Object.assign(document.querySelector(".aim input"), { value: "473" })
    .dispatchEvent(new Event("input", { bubbles: true }))`);
  await tab.click("Keep as a cue");
  const start = performance.now();
  await tab.click("Find a plan");
  const plan = "Pan 3: size 12 to 59 Hole 4: starting beat 2 to 1 Use this plan";
  assert.equal(await tab.run("answer()"), plan);
  t.diagnostic(`${((performance.now() - start) / 1000).toFixed(1)} s`);
  await tab.click("Use this plan");
  assert.equal(await tab.run(`text(".cue-status")`), "Cue 473: met");
  await tab.close();
});

test("a plan is found even if the site has gone offline", async () => {
  const passing = await serve(process.env.SITE);
  const tab = await open("60-major-h0.2.0-p1.0.0.tin.4.100.down.10", passing);
  passing.close();
  await tab.run(`void (window.Worker = class extends Worker {
    constructor(...given) { super(...given).addEventListener("error", () => (window.hasFailed = true)); }
  })`);
  for (const label of ["Select pan 1", "Find a plan"]) await tab.click(label);
  assert.equal(await tab.run("answer()"), "Pan 1: size 4 to 5 Use this plan");
  assert.equal(await tab.run("window.hasFailed"), true);
});
