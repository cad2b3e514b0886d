// Serves the built site and opens it in Chromium, for the scripts in test/.
import { spawn } from "node:child_process";
import { once } from "node:events";
import { mkdtempSync, readFileSync } from "node:fs";
import { rm } from "node:fs/promises";
import { createServer } from "node:http";
import { tmpdir } from "node:os";
import { extname, join } from "node:path";
import { setTimeout as sleep } from "node:timers/promises";

const types = { ".html": "text/html", ".js": "text/javascript", ".css": "text/css" };

function serve(request, response) {
  const { pathname } = new URL(request.url, "http://127.0.0.1");
  const file = join(process.env.SITE, pathname === "/" ? "index.html" : pathname);
  try {
    const body = readFileSync(file);
    response.writeHead(200, { "content-type": types[extname(file)] ?? "image/svg+xml" }).end(body);
  } catch {
    response.writeHead(404).end();
  }
}

// Chromium's debugging pipe carries JSON messages, each ended by a zero byte.
function connect(browser) {
  const waiting = new Map();
  let unread = "", lastId = 0;
  browser.stdio[4].setEncoding("utf8").on("data", (chunk) => {
    const messages = (unread + chunk).split("\0");
    unread = messages.pop();
    for (const message of messages.map((text) => JSON.parse(text))) waiting.get(message.id)?.(message);
  });

  return (method, params, sessionId) => new Promise((resolve, reject) => {
    waiting.set(++lastId, ({ result, error }) => (error ? reject(new Error(error.message)) : resolve(result)));
    browser.stdio[3].write(JSON.stringify({ id: lastId, method, params, sessionId }) + "\0");
  });
}

// This runs in the page. It draws a screenshot, which is a PNG in base64, on a canvas.
async function decode(screenshot) {
  const bytes = Uint8Array.from(atob(screenshot), (letter) => letter.charCodeAt(0));
  const image = await createImageBitmap(new Blob([bytes]));
  const context = new OffscreenCanvas(image.width, image.height).getContext("2d");
  context.drawImage(image, 0, 0);
  return context;
}

async function openTab(send, url) {
  const { targetId } = await send("Target.createTarget", { url: "about:blank" });
  const { sessionId } = await send("Target.attachToTarget", { targetId, flatten: true });
  const ask = (method, params) => send(method, params, sessionId);
  const evaluate = async (expression) => {
    const { result, exceptionDetails } = await ask("Runtime.evaluate", { expression, awaitPromise: true, returnByValue: true });
    if (exceptionDetails) throw new Error(result.description);
    return result.value;
  };

  // Runs `look` in the page, and gives it a 2D context for each screenshot and then the other values.
  const examine = (look, screenshots, ...values) => evaluate(`
    Promise.all(${JSON.stringify(screenshots)}.map(${decode}))
      .then((pictures) => (${look})(...pictures, ...${JSON.stringify(values)}))`);

  // With less motion, the climbers and the water keep still for their picture.
  await ask("Emulation.setEmulatedMedia", { features: [{ name: "prefers-reduced-motion", value: "reduce" }] });
  await ask("Emulation.setDeviceMetricsOverride", { width: 2600, height: 2400, deviceScaleFactor: 1, mobile: false });
  await ask("Page.navigate", { url });
  while (!(await evaluate(`document.querySelector(".climber, .current") !== null`))) await sleep(100);
  return { ask, evaluate, examine };
}

// `check` is given a function that opens an address of the site, and waits for its tower.
export async function withSite(check) {
  const server = createServer(serve).listen(0, "127.0.0.1");
  await once(server, "listening");
  const origin = `http://127.0.0.1:${server.address().port}`;
  const profile = mkdtempSync(join(tmpdir(), "tower-"));
  const flags = ["--headless", "--remote-debugging-pipe", `--user-data-dir=${profile}`];

  // Chromium has no sandbox for root, and it only opens this site.
  if (process.getuid() === 0) flags.push("--no-sandbox");
  const browser = spawn(process.env.CHROME_PATH ?? "chromium", flags, {
    stdio: ["ignore", "ignore", "ignore", "pipe", "pipe"],
    timeout: 180_000,
  });
  const closed = once(browser, "exit");
  const send = connect(browser);
  const stopped = closed.then(() => Promise.reject(new Error("Chromium stopped before it was done")));
  try {
    await Promise.race([check((address) => openTab(send, origin + address)), stopped]);
  } finally {
    send("Browser.close");
    await closed;
    server.close();
    await rm(profile, { recursive: true, force: true, maxRetries: 10 });
  }
}
