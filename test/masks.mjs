#!/usr/bin/env node
// Photographs the built site in Chromium, and checks that a cloak shows just where its mask has no
// stone. The Stet tests check a mask's shapes, but can't read an SVG's pixels, so only this sees
// what all the styles and attributes come to.
import assert from "node:assert/strict";
import { withSite } from "./support/chromium.mjs";

const addresses = ["/", "/?seed=ada&height=4&ornament=10", "/?seed=heron&height=5&paradoxes=2"];

// This runs in the page. It sorts the pixels of the cloaks by whether stone should hide them,
// leaving out any that are near an edge or a railing, and counts the blue ones of each sort.
function countPixels(picture) {
  const { data, width } = picture.getImageData(0, 0, picture.canvas.width, picture.canvas.height);
  const isBlue = (x, y) => data[4 * (y * width + x) + 2] > data[4 * (y * width + x)] + 40;

  const toPlate = document.querySelector("#overlay").getScreenCTM().inverse();
  const counts = { hidden: 0, hiddenButBlue: 0, open: 0, openButNotBlue: 0 };
  for (const climber of document.querySelectorAll(".climber")) {
    const cloak = climber.querySelector(".cloak");
    const toCloak = cloak.getScreenCTM().inverse();
    const mask = climber.parentElement.previousElementSibling;
    const stones = [...mask.querySelectorAll(".solid-cover")];
    const marks = [...mask.querySelectorAll("path")];
    const box = cloak.getBoundingClientRect();
    for (let y = Math.floor(box.top); y < box.bottom; y += 2) {
      for (let x = Math.floor(box.left); x < box.right; x += 2) {
        const patch = [-1, 0.5, 2].flatMap((dx) => [-1, 0.5, 2].map((dy) => new DOMPoint(x + dx, y + dy)));
        const inCloak = patch.map((point) => point.matrixTransform(toCloak));
        if (!inCloak.every((point) => cloak.isPointInFill(point) && !cloak.isPointInStroke(point))) continue;
        const onPlate = patch.map((point) => point.matrixTransform(toPlate));
        const behind = onPlate.map((point) => stones.some((stone) => stone.isPointInFill(point)));
        if (behind.every(Boolean)) {
          counts.hidden += 1;
          if (isBlue(x, y)) counts.hiddenButBlue += 1;
        } else if (!behind.some(Boolean) && !marks.some((mark) => onPlate.some((point) => mark.isPointInStroke(point)))) {
          counts.open += 1;
          if (!isBlue(x, y)) counts.openButNotBlue += 1;
        }
      }
    }
  }

  return counts;
}

await withSite(async (visit) => {
  let hidden = 0, open = 0;
  for (const address of addresses) {
    const { ask, examine } = await visit(address);
    const { data } = await ask("Page.captureScreenshot");
    const counts = await examine(countPixels, [data]);
    console.log(address, counts);
    assert.equal(counts.hiddenButBlue, 0, `a climber shows through stone at ${address}`);
    assert.equal(counts.openButNotBlue, 0, `a climber in the open can't be seen at ${address}`);
    hidden += counts.hidden;
    open += counts.open;
  }

  assert.ok(hidden >= 50 && open >= 50, "too few pixels of one sort were found to tell anything");
});
