#!/usr/bin/env node
// Types seeds on the built page, in ways that the Stet tests can't: with an eye on the cursor,
// faster than the address can follow, and by an input method.
import assert from "node:assert/strict";
import { setTimeout as sleep } from "node:timers/promises";
import { withSite } from "./support/chromium.mjs";

const field = `document.querySelector(".seed")`;

async function openField(visit) {
  const { ask, evaluate } = await visit("/?seed=x&height=1&ornament=0");

  // A small window is quick to paint, which keeps the keys coming fast.
  await ask("Emulation.setDeviceMetricsOverride", { width: 400, height: 400, deviceScaleFactor: 1, mobile: false });
  const select = (from, to = from) => evaluate(`${field}.focus(); ${field}.setSelectionRange(${from}, ${to})`);
  const type = async (text) => {
    for (const key of text) await ask("Input.dispatchKeyEvent", { type: "keyDown", key, text: key });
  };

  // The field's text once the page has been drawn, with a bar where the cursor is.
  const shown = () => evaluate(`new Promise(requestAnimationFrame).then(() =>
    ${field}.value.slice(0, ${field}.selectionStart) + "|" + ${field}.value.slice(${field}.selectionEnd))`);

  const addressGets = async (seed) => {
    const inAddress = () => evaluate(`new URLSearchParams(location.search).get("seed")`);
    for (let tries = 0; tries < 300 && (await inAddress()) !== seed; tries++) await sleep(100);
    assert.equal(await inAddress(), seed);
  };

  await select(0, 32);
  return { ask, select, type, shown, addressGets };
}

async function cursorStaysPut({ select, type, shown, addressGets }) {
  await type("GreyHeron");
  await select(4);
  for (const expected of ["Grey |Heron", "Grey  |Heron"]) {
    await type(" ");
    assert.equal(await shown(), expected);
  }

  await addressGets("grey heron");
  assert.equal(await shown(), "Grey  |Heron");
}

async function lateAddressLeavesTheFieldAlone({ select, type, shown, addressGets }) {
  for (let n = 0; n < 15; n++) {
    await select(0, 32);
    await type(` Grey  ${n} X `);
    assert.equal(await shown(), ` Grey  ${n} X |`);
  }

  await addressGets("grey 14 x");
  assert.equal(await shown(), " Grey  14 X |");
}

// An input method may run past the limit, which the browser applies once the word is done.
async function composingIsNotCutShort({ ask, type, shown, addressGets }) {
  const start = "A".repeat(29) + " ";
  await type(start);
  for (const text of ["É", "ÉL", "ÉLA", "ÉLAN"]) {
    await ask("Input.imeSetComposition", { text, selectionStart: text.length, selectionEnd: text.length });
    assert.equal(await shown(), `${start}${text}|`);
  }

  await ask("Input.insertText", { text: "ÉLAN" });
  await addressGets(`${"a".repeat(29)} él`);
  assert.equal(await shown(), `${start}ÉL|`);
}

await withSite(async (visit) => {
  for (const check of [cursorStaysPut, lateAddressLeavesTheFieldAlone, composingIsNotCutShort]) {
    await check(await openField(visit));
  }
});
