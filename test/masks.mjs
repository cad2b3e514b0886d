#!/usr/bin/env node
// Photographs the built site in Chromium, and checks that a cloak shows just where its mask has no
// stone. The Stet tests check a mask's shapes, but can't read an SVG's pixels, so only this sees
// what all the styles and attributes come to.
import assert from "node:assert/strict";
import { spawn } from "node:child_process";
import { once } from "node:events";
import { mkdtempSync, readFileSync } from "node:fs";
import { rm } from "node:fs/promises";
import { createServer } from "node:http";
import { tmpdir } from "node:os";
import { extname, join } from "node:path";
import { setTimeout as sleep } from "node:timers/promises";

const addresses = ["/", "/?seed=ada&height=4&ornament=10", "/?seed=heron&height=5&paradoxes=2"];
const types = { ".html": "text/html", ".js": "text/javascript", ".css": "text/css" };

// This runs in the page. It sorts the pixels of the cloaks by whether stone should hide them,
// leaving out any that are near an edge or a railing, and counts the blue ones of each sort.
async function countPixels(screenshot) {
  const bytes = Uint8Array.from(atob(screenshot), (letter) => letter.charCodeAt(0));
  const image = await createImageBitmap(new Blob([bytes]));
  const canvas = new OffscreenCanvas(image.width, image.height).getContext("2d");
  canvas.drawImage(image, 0, 0);
  const { data } = canvas.getImageData(0, 0, image.width, image.height);
  const isBlue = (x, y) => data[4 * (y * image.width + x) + 2] > data[4 * (y * image.width + x)] + 40;

  const toPlate = document.querySelector("#overlay").getScreenCTM().inverse();
  const counts = { hidden: 0, hiddenButBlue: 0, open: 0, openButNotBlue: 0 };
  for (const climber of document.querySelectorAll(".climber")) {
    const cloak = climber.querySelector(".cloak");
    const toCloak = cloak.getScreenCTM().inverse();
    const mask = climber.parentElement.previousElementSibling;
    const stones = [...mask.querySelectorAll(".solid-cover")];
    const marks = [...mask.querySelectorAll("path")];
    const box = cloak.getBoundingClientRect();
    for (let y = Math.floor(box.top); y < box.bottom; y += 2) {
      for (let x = Math.floor(box.left); x < box.right; x += 2) {
        const patch = [-1, 0.5, 2].flatMap((dx) => [-1, 0.5, 2].map((dy) => new DOMPoint(x + dx, y + dy)));
        const inCloak = patch.map((point) => point.matrixTransform(toCloak));
        if (!inCloak.every((point) => cloak.isPointInFill(point) && !cloak.isPointInStroke(point))) continue;
        const onPlate = patch.map((point) => point.matrixTransform(toPlate));
        const behind = onPlate.map((point) => stones.some((stone) => stone.isPointInFill(point)));
        if (behind.every(Boolean)) {
          counts.hidden += 1;
          if (isBlue(x, y)) counts.hiddenButBlue += 1;
        } else if (!behind.some(Boolean) && !marks.some((mark) => onPlate.some((point) => mark.isPointInStroke(point)))) {
          counts.open += 1;
          if (!isBlue(x, y)) counts.openButNotBlue += 1;
        }
      }
    }
  }

  return counts;
}

function serve(request, response) {
  const { pathname } = new URL(request.url, "http://127.0.0.1");
  const file = join(process.env.SITE, pathname === "/" ? "index.html" : pathname);
  try {
    const body = readFileSync(file);
    response.writeHead(200, { "content-type": types[extname(file)] ?? "image/svg+xml" }).end(body);
  } catch {
    response.writeHead(404).end();
  }
}

// Chromium's debugging pipe carries JSON messages, each ended by a zero byte.
function connect(browser) {
  const waiting = new Map();
  let unread = "", lastId = 0;
  browser.stdio[4].setEncoding("utf8").on("data", (chunk) => {
    const messages = (unread + chunk).split("\0");
    unread = messages.pop();
    for (const message of messages.map((text) => JSON.parse(text))) waiting.get(message.id)?.(message);
  });

  return (method, params, sessionId) => new Promise((resolve, reject) => {
    waiting.set(++lastId, ({ result, error }) => (error ? reject(new Error(error.message)) : resolve(result)));
    browser.stdio[3].write(JSON.stringify({ id: lastId, method, params, sessionId }) + "\0");
  });
}

async function photograph(send, url) {
  const { targetId } = await send("Target.createTarget", { url: "about:blank" });
  const { sessionId } = await send("Target.attachToTarget", { targetId, flatten: true });
  const ask = (method, params) => send(method, params, sessionId);
  const evaluate = async (expression) => {
    const { result, exceptionDetails } = await ask("Runtime.evaluate", { expression, awaitPromise: true, returnByValue: true });
    if (exceptionDetails) throw new Error(result.description);
    return result.value;
  };

  // With less motion, the climbers stand still for their picture.
  await ask("Emulation.setEmulatedMedia", { features: [{ name: "prefers-reduced-motion", value: "reduce" }] });
  await ask("Emulation.setDeviceMetricsOverride", { width: 2600, height: 2400, deviceScaleFactor: 1, mobile: false });
  await ask("Page.navigate", { url });
  while (!(await evaluate(`document.querySelector(".climber") !== null`))) await sleep(100);
  const { data } = await ask("Page.captureScreenshot");
  return evaluate(`(${countPixels})("${data}")`);
}

const server = createServer(serve).listen(0, "127.0.0.1");
await once(server, "listening");
const origin = `http://127.0.0.1:${server.address().port}`;
const profile = mkdtempSync(join(tmpdir(), "masks-"));
const flags = ["--headless", "--remote-debugging-pipe", `--user-data-dir=${profile}`];

// Chromium has no sandbox for root, and it only opens this site.
if (process.getuid() === 0) flags.push("--no-sandbox");
const browser = spawn(process.env.CHROME_PATH ?? "chromium", flags, {
  stdio: ["ignore", "ignore", "ignore", "pipe", "pipe"],
  timeout: 180_000,
});
const closed = once(browser, "exit");
const send = connect(browser);
const stopped = closed.then(() => Promise.reject(new Error("Chromium stopped before it was done")));
try {
  let hidden = 0, open = 0;
  for (const address of addresses) {
    const counts = await Promise.race([photograph(send, origin + address), stopped]);
    console.log(address, counts);
    assert.equal(counts.hiddenButBlue, 0, `a climber shows through stone at ${address}`);
    assert.equal(counts.openButNotBlue, 0, `a climber in the open can't be seen at ${address}`);
    hidden += counts.hidden;
    open += counts.open;
  }

  assert.ok(hidden >= 50 && open >= 50, "too few pixels of one sort were found to tell anything");
} finally {
  send("Browser.close");
  await closed;
  server.close();
  await rm(profile, { recursive: true, force: true, maxRetries: 10 });
}
