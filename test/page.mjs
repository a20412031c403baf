#!/usr/bin/env node
// Uses the built page in Chromium, for what Stet's page tests can't see or fake.
import assert from "node:assert/strict";
import { test } from "node:test";
import { openWithListener } from "./built_page.mjs";

async function open(piece) {
  const tab = await openWithListener(piece, 1);
  return { ...tab, click: (label) => tab.run(`takeSteps([["click", "${label}"]])`) };
}

test("a pan acts out each strike and each spill, on its own beat", async () => {
  // Drips land on even beats, and every second one tips the pan.
  const tab = await open("60-major-h0.2.0-p1.0.0.tin.4.50.down");
  const animated = { ring: [], tipping: [] };
  for (let beat = 1; beat <= 12; beat++) {
    await tab.click("Play one beat");
    const parts = await tab.run(`document.querySelector(".pan").getAnimations({ subtree: true })
      .map((it) => { it.finish(); return [...it.effect.target.classList]; })`);
    for (const part of parts.flat()) animated[part]?.push(beat);
  }

  assert.deepEqual(animated, { ring: [2, 4, 6, 8, 10, 12], tipping: [4, 8, 12] });
});

test("a link that can't be copied is in the address, and its tab follows the others", async () => {
  const refusing = `{ writeText: () => Promise.reject(new DOMException("", "NotAllowedError")) }`;
  for (const clipboard of [refusing, "undefined"]) {
    const tab = await open("60-major");
    await tab.run(`void Object.defineProperty(navigator, "clipboard", { value: ${clipboard} })`);
    await tab.click("Poke a hole over column 1");
    await tab.click("Copy a link");
    assert.equal(await tab.run("location.search"), "?attic=60-major-h0.4.0");
    assert.match(await tab.run("document.body.innerText"), /so it's in the address bar/);

    // The page hears a frame's save just as it hears another tab's.
    await tab.run(`document.body.appendChild(document.createElement("iframe"))
      .contentWindow.localStorage.setItem("attic", '"60-major-h1.4.0"')`);
    await tab.click("Hole over column 2");
    await tab.click("Poke a hole over column 3");
    assert.equal(await tab.run("localStorage.attic"), '"60-major-h1.4.0-h2.4.0"');
    assert.equal(await tab.run("location.search"), "");
  }
});
