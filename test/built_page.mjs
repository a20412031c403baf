// Opens the built page for a script. Importing this starts the server and Chromium, and they stop
// after the script's last test.
import { readFile } from "node:fs/promises";
import { after } from "node:test";
import { serve, startChromium } from "./chromium.mjs";
import { sampleRate } from "./recording.mjs";

const listener = await readFile(new URL("listener.js", import.meta.url), "utf8");
const site = await serve(process.env.SITE);
const chromium = await startChromium();
after(async () => {
  await chromium.close();
  site.close();
});

// Opens the piece that has this code, or else the first one. `source` runs before the page does.
export function openPiece(piece, source, from = site) {
  return chromium.openTab(piece ? `${from.address}/?attic=${piece}` : from.address, source);
}

// The tab has listener.js's clock and steps, and can record this many seconds of sound.
export function openWithListener(piece, seconds) {
  const settings = `window.recording = ${JSON.stringify({ seconds, sampleRate })};`;
  return openPiece(piece, `${settings}\n${listener}`);
}
