#!/usr/bin/env node
// Photographs the largest tower of waterfalls in Chromium. The Stet tests check the shapes of the
// water and its masks, and this sees what they come to on the page and in a saved file.
import assert from "node:assert/strict";
import { setTimeout as sleep } from "node:timers/promises";
import { withSite } from "./support/chromium.mjs";

// This runs in the page. It counts the pixels that differ between two pictures, by the ink that the
// engraving has uppermost there. A pixel on an edge counts for the water or the wheel beside it.
function countChanges(...pictures) {
  const [before, after] = pictures.map((picture) => picture.getImageData(0, 0, picture.canvas.width, picture.canvas.height));
  const { left, top, right, bottom } = document.querySelector(".tower").getBoundingClientRect();
  const inkAt = (x, y) => document.elementsFromPoint(x, y).find((path) => path.matches(".tower > *") && getComputedStyle(path).fill !== "none")?.getAttribute("class");
  const counts = { water: 0, cascade: 0, timber: 0, recess: 0, elsewhere: 0 };

  // These are close together, since water can show through a gap that's under a pixel wide.
  const offsets = [0, -1, 1, -0.5, 0.5, -0.25, 0.25, -0.75, 0.75];
  const nearby = offsets.flatMap((dx) => offsets.map((dy) => [dx, dy]));
  for (let y = Math.ceil(top); y < bottom; y += 5) {
    for (let x = Math.ceil(left); x < right; x += 5) {
      const at = 4 * (y * before.width + x);
      if (Math.abs(before.data[at] - after.data[at]) < 40) continue;
      const found = nearby.find(([dx, dy]) => inkAt(x + 0.5 + dx, y + 0.5 + dy) in counts);
      counts[found ? inkAt(x + 0.5 + found[0], y + 0.5 + found[1]) : "elsewhere"] += 1;
    }
  }

  return counts;
}

// This runs in the page too. It saves the picture, draws the file by itself, and gives the share of
// each fall's box that has white water, and of the middle of each wheel's that has spokes.
async function lookAtSavedFile() {
  const file = await new Promise((resolve) => {
    const createObjectURL = URL.createObjectURL;
    URL.createObjectURL = (blob) => (resolve(blob), createObjectURL(blob));
    HTMLAnchorElement.prototype.click = () => {};
    document.querySelector(".sharing button").click();
  });

  const image = new Image();
  image.src = `data:image/svg+xml,${encodeURIComponent(await file.text())}`;
  await image.decode();
  const zoom = 3;
  const canvas = new OffscreenCanvas(720 * zoom, 960 * zoom).getContext("2d");
  canvas.drawImage(image, 0, 0, 720 * zoom, 960 * zoom);
  const share = (current, inset, color) => {
    const { x, y, width, height } = current.getBBox();
    const box = [x + inset * width, y + inset * height, (1 - 2 * inset) * width, (1 - 2 * inset) * height];
    const { data } = canvas.getImageData(...box.map((length) => length * zoom));
    let count = 0;
    for (let at = 0; at < data.length; at += 4) {
      if (color.every((part, i) => Math.abs(data[at + i] - part) < 12)) count += 1;
    }

    return 4 * count / data.length;
  };

  const wheels = [...document.querySelectorAll(".current.wheel")];
  const falls = wheels.map((wheel) => wheel.previousElementSibling.previousElementSibling);
  return {
    falls: falls.map((fall) => share(fall, 0, [0xb7, 0xdb, 0xea])),
    wheels: wheels.map((wheel) => share(wheel, 0.4, [0xc9, 0x8f, 0x4a])),
  };
}

// This runs in the page as well. It lets the water run for a quarter of a second by the page's clock,
// however slow the machine is. Any longer, and the streaks or spokes might be back where they were.
async function runBriefly() {
  const [button, request] = [document.querySelector(".tally button"), requestAnimationFrame];
  const frame = () => new Promise((resolve) => request(resolve));
  let now = 0;
  window.requestAnimationFrame = (callback) => request(() => callback(now));
  button.click();
  for (; now < 280; now += 40) await frame();
  button.click();
  await frame();
  window.requestAnimationFrame = request;
}

await withSite(async (visit) => {
  const { ask, evaluate, examine } = await visit("/?seed=ada&height=6&paradoxes=6&waterfalls=6&ornament=10");
  const photograph = async () => (await ask("Page.captureScreenshot")).data;

  const saved = await evaluate(`(${lookAtSavedFile})()`);
  console.log(saved);
  assert.equal(saved.falls.filter((share) => share > 0.15).length, 6, "the saved file lacks a fall");
  assert.equal(saved.wheels.filter((share) => share > 0.1).length, 6, "the saved file lacks a wheel");

  for (const turn of [0, 50, 140]) {
    await evaluate(`{
      const dial = document.querySelector("[aria-label='Walk round']");
      dial.value = ${turn};
      dial.dispatchEvent(new Event("input", { bubbles: true }));
    }`);
    do await sleep(300); while (await evaluate(`document.querySelector(".print .sketch") !== null`));

    const before = await photograph();
    await evaluate(`(${runBriefly})()`);
    await sleep(300);
    const after = await photograph();
    const { elsewhere, ...moved } = await examine(countChanges, [before, after]);
    console.log(turn, moved, elsewhere);
    assert.equal(elsewhere, 0, `something moves where there's no water or wheel, at ${turn}°`);
    assert.ok(moved.water > 50 && moved.timber + moved.recess > 20, `too little moves at ${turn}°`);

    // From behind, the falls are mostly hidden by their own spouts and wheels.
    if (turn < 90) assert.ok(moved.cascade > 20, `the falls don't move at ${turn}°`);

    await sleep(1000);
    assert.ok(after === await photograph(), `the water moves while it rests, at ${turn}°`);
  }
});
