#!/usr/bin/env node
// Photographs the page in high-contrast themes, which the Stet tests can't turn on.
import assert from "node:assert/strict";
import { withSite } from "./support/chromium.mjs";

// This runs in the page. It gives the contrast of each piece of text in the elements, between the
// commonest color in its box and the one that's least like that.
function measure(picture, selector) {
  const linear = (part) => (part <= 10 ? part / 3294.6 : ((part / 255 + 0.055) / 1.055) ** 2.4);
  const contrastIn = ({ x, y, width, height }) => {
    const { data } = picture.getImageData(...[x, y, width, height].map((length) => length * devicePixelRatio));
    const counts = new Map();
    for (let at = 0; at < data.length; at += 4) {
      const light = 0.2126 * linear(data[at]) + 0.7152 * linear(data[at + 1]) + 0.0722 * linear(data[at + 2]) + 0.05;
      counts.set(light, (counts.get(light) ?? 0) + 1);
    }

    const lights = [...counts.keys()].sort((a, b) => counts.get(b) - counts.get(a));
    const ground = lights[0];
    return { ground, contrast: Math.max(...lights.map((light) => Math.max(light / ground, ground / light))) };
  };

  return [...document.querySelectorAll(selector)].flatMap((element) => [...element.childNodes])
    .filter((node) => node.nodeType === Node.TEXT_NODE && node.data.trim() !== "")
    .map((node) => {
      const range = new Range();
      range.selectNode(node);
      return { text: node.data.trim(), ...contrastIn(range.getClientRects()[0]) };
    });
}

async function openInTheme(visit, address, scheme) {
  const { ask, evaluate, examine } = await visit(address);
  const theme = { "forced-colors": "active", "prefers-color-scheme": scheme, "prefers-reduced-motion": "reduce" };
  await ask("Emulation.setEmulatedMedia", { features: Object.entries(theme).map(([name, value]) => ({ name, value })) });

  // At this density, a letter's strokes are wide enough to have pixels of their own color.
  await ask("Emulation.setDeviceMetricsOverride", { width: 1280, height: 1000, deviceScaleFactor: 2, mobile: false });

  // The engravings keep their own inks, and are slow to photograph.
  await evaluate(`document.querySelectorAll(".engraving").forEach((svg) => (svg.style.visibility = "hidden"))`);
  const pointAt = async (selector) => {
    const { x, y } = await evaluate(`document.querySelector("${selector}").getBoundingClientRect().toJSON()`);
    await ask("Input.dispatchMouseEvent", { type: "mouseMoved", x: x + 5, y: y + 5 });
  };

  const read = async (selector) => {
    await evaluate(`new Promise(requestAnimationFrame).then(() => document.getAnimations().forEach((each) => each.finish()))`);
    const { data } = await ask("Page.captureScreenshot", { optimizeForSpeed: true });
    return examine(measure, [data], selector);
  };

  const click = (selector) => evaluate(`document.querySelector("${selector}").click()`);
  return { pointAt, read, click };
}

const row = (storey) => `.ledger li:nth-last-child(${storey}) button`;

function assertReadable(words, when) {
  const faint = words.filter(({ contrast }) => contrast < 4.5);
  assert.deepEqual(faint.map(({ text, contrast }) => `${text}: ${contrast.toFixed(1)}`), [], `too faint ${when}`);
}

async function pickedStoreyCanBeRead(visit, scheme) {
  const { pointAt, read, click } = await openInTheme(visit, "/", scheme);
  await click(row(2));
  for (const pointer of [row(2), row(1), "h1"]) {
    await pointAt(pointer);
    const words = await read(".route > span");
    const picked = words.splice(3, 3);
    assert.deepEqual(picked.map(({ text }) => text), ["Storey 2", "18 up, 0 down", "endless"]);
    assertReadable(picked, `in a ${scheme} theme, with the pointer on ${pointer}`);
    const [ground, others] = [picked[0].ground, words.map((word) => word.ground)];
    assert.ok(others.every((other) => Math.max(ground / other, other / ground) >= 3), `the row doesn't look picked in a ${scheme} theme`);
  }
}

// The tower has one storey of each kind.
async function everyWordCanBeRead(visit, scheme) {
  const { pointAt, read, click } = await openInTheme(visit, "/?paradoxes=2&waterfalls=1&ornament=10", scheme);
  const controls = [row(1), row(2), row(3), ".turning button", ".left-out", ".kinds label", ".dials button", ".sharing button"];
  const check = async (pointer, picked) => {
    await pointAt(pointer);
    const words = await read("main :not(.print *, .sr-only)");
    assert.ok(["honest", "endless", "waterfall", "Save as SVG"].every((word) => words.some(({ text }) => text === word)));
    assertReadable(words, `in a ${scheme} theme, with ${picked} picked and the pointer on ${pointer}`);
  };

  for (const control of controls) await check(control, "nothing");
  for (const storey of [1, 2, 3]) {
    await click(row(storey));
    for (const pointer of [row(storey), "h1"]) await check(pointer, `storey ${storey}`);
  }
}

await withSite(async (visit) => {
  for (const check of [everyWordCanBeRead, pickedStoreyCanBeRead]) {
    for (const scheme of ["dark", "light"]) await check(visit, scheme);
  }
});
