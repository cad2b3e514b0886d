#!/usr/bin/env node
// Checks what Copy link puts on the clipboard, in cases that the Stet tests can't bring about.
import assert from "node:assert/strict";
import { withSite } from "./support/chromium.mjs";

// This runs in the page. Browsers limit how fast an address may change, so after a burst like this
// one the address bar lags behind the tower.
async function copyAfterTyping(seeds) {
  const field = document.querySelector(".seed");
  const links = [];
  for (const seed of seeds) {
    field.value = seed;
    field.dispatchEvent(new Event("input", { bubbles: true }));
    links.push(await new Promise((resolve) => {
      navigator.clipboard.writeText = async (text) => resolve(text);
      document.querySelector(".sharing button:last-child").click();
    }));
    await new Promise((resolve) => setTimeout(resolve));
  }

  return links;
}

// This runs in the page too, and gives all that the page says once it has answered.
async function copyAndBeRefused() {
  navigator.clipboard.writeText = () => Promise.reject(new DOMException("No", "NotAllowedError"));
  const before = document.body.innerText;
  document.querySelector(".sharing button:last-child").click();
  for (let tries = 0; tries < 100 && document.body.innerText === before; tries++) {
    await new Promise((resolve) => setTimeout(resolve, 100));
  }

  return document.body.innerText;
}

await withSite(async (visit) => {
  const { ask, evaluate } = await visit("/?height=1&paradoxes=1&ornament=0");

  // A small window is quick to paint, which keeps the burst fast.
  await ask("Emulation.setDeviceMetricsOverride", { width: 400, height: 400, deviceScaleFactor: 1, mobile: false });
  const seeds = Array.from({ length: 100 }, (_, n) => `n${n}`);
  const links = await evaluate(`(${copyAfterTyping})(${JSON.stringify(seeds)})`);
  const home = await evaluate(`location.origin + "/"`);
  for (const [i, seed] of seeds.entries()) {
    const { origin, pathname, searchParams } = new URL(links[i]);
    assert.equal(origin + pathname, home);
    assert.deepEqual(Object.fromEntries(searchParams), { seed, height: "1", paradoxes: "1", ornament: "0" });
  }

  const refusing = await visit("/?height=1");
  const said = await refusing.evaluate(`(${copyAndBeRefused})()`);
  assert.match(said, /This browser wouldn't copy it/);
  assert.doesNotMatch(said, /Link copied/);
});
