// Serves the built site, and opens it in Chromium, for the scripts in test/.
import { spawn, spawnSync } from "node:child_process";
import { mkdtempSync, readFileSync, rmSync, writeFileSync } from "node:fs";
import { createServer } from "node:http";
import { tmpdir } from "node:os";
import { extname, join } from "node:path";

const chromium = [process.env.CHROME_PATH, process.env.CHROME, "chromium", "google-chrome"]
  .find((name) => name && spawnSync(name, ["--version"]).status === 0);
if (!chromium) {
  writeFileSync(process.env.SKIP_FILE, "there's no Chromium");
  process.exit(0);
}

export function serve(request, response) {
  const path = request.url.split("?")[0];
  try {
    const body = readFileSync(join(process.env.SITE, path === "/" ? "index.html" : path));
    const type = extname(path) === ".js" ? "text/javascript" : "text/html";
    response.writeHead(200, { "content-type": type, "cache-control": "no-store" }).end(body);
  } catch {
    response.writeHead(404).end();
  }
}

// A script can put its own answer here.
export const connection = { answer: serve };
const server = createServer((...exchange) => connection.answer(...exchange)).listen(0, "127.0.0.1");

// Chromium's sandbox can't start as root, and it only opens this project's own page.
const profile = mkdtempSync(join(tmpdir(), "wedges-"));
const flags = ["--headless", "--no-sandbox", "--remote-debugging-pipe", `--user-data-dir=${profile}`];
const browser = spawn(chromium, flags, { stdio: ["ignore", "ignore", "pipe", "pipe", "pipe"] });
process.on("exit", () => browser.kill());

// Its helpers write to the profile until they end, which is when its standard error closes.
browser.stderr.resume();
browser.on("close", () => {
  rmSync(profile, { recursive: true, force: true, maxRetries: 5 });
  process.exit();
});

const waiting = new Map();
let unread = "", lastId = 0;
browser.stdio[4].on("data", (chunk) => {
  const texts = (unread + chunk).split("\0");
  unread = texts.pop();
  for (const text of texts) {
    const message = JSON.parse(text);
    waiting.get(message.id ?? message.method)?.(message.result);
  }
});

const next = (key) => new Promise((resolve) => waiting.set(key, resolve));
function send(method, params, sessionId) {
  browser.stdio[3].write(JSON.stringify({ id: ++lastId, method, params, sessionId }) + "\0");
  return next(lastId);
}

process.exitCode = 1;
setTimeout(() => browser.kill(), 55_000);
const { targetId } = await send("Target.createTarget", { url: "about:blank" });
const { sessionId } = await send("Target.attachToTarget", { targetId, flatten: true });
await send("Page.enable", {}, sessionId);

// Calls a function in the page, and returns its result.
export async function inPage(run, ...values) {
  const expression = `(${run})(...${JSON.stringify(values)})`;
  const options = { expression, awaitPromise: true, returnByValue: true };
  const { result, exceptionDetails } = await send("Runtime.evaluate", options, sessionId);
  if (exceptionDetails) throw new Error(result.description);
  return result.value;
}

// Calls a function in each page that's opened from now on, before the page's own code.
export const beforeEachPage = (run) =>
  send("Page.addScriptToEvaluateOnNewDocument", { source: `(${run})()` }, sessionId);

// Presses a mouse button on the control that has one label, and lets go on the one that has another.
export async function drag(from, to, button = "left") {
  const steps = [["mouseMoved", from], ["mousePressed", from], ["mouseMoved", to], ["mouseReleased", to]];
  for (const [index, [type, label]] of steps.entries()) {
    const middle = await inPage((label) => {
      const box = document.querySelector(`[aria-label="${label}"]`).getBoundingClientRect();
      return { x: box.x + box.width / 2, y: box.y + box.height / 2 };
    }, label);

    const event = { type, ...middle, button: index === 0 ? "none" : button, clickCount: 1 };
    await send("Input.dispatchMouseEvent", event, sessionId);
  }

  await inPage(() => new Promise(requestAnimationFrame));
}

export const click = (label, button) => drag(label, label, button);

// Where each lamp is, as a screen reader is told.
export const places = () => inPage(() => [...document.querySelectorAll(".lamp")].map((it) => it.ariaDescription));

// It's a desktop's window, whose scrollbars take up room.
export const resize = (width, height, pixelRatio = 1) => send(
  "Emulation.setDeviceMetricsOverride",
  { width, height, deviceScaleFactor: pixelRatio, mobile: false },
  sessionId,
);

async function visit(path) {
  const loaded = next("Page.loadEventFired");
  await send("Page.navigate", { url: `http://127.0.0.1:${server.address().port}${path}` }, sessionId);
  await loaded;
}

// Each lamp is its pole's number and its aim, or null in the tray.
export const rig = (...mounts) => ({ mounts: mounts.map((it) => it && { pole: it[0], aim: it[1] }) });

// Districts are numbered from 0.
export async function openDistrict(number, lamps, { lit = [], suburbs = [] } = {}) {
  await visit("/licenses.txt");
  const progress = JSON.stringify({ lit, latest: [[number, lamps]], suburbs });
  await inPage((text) => localStorage.setItem("progress", text), progress);
  await revisitDistrict(number);
}

// Loads the page afresh, with whatever is saved.
export async function revisitDistrict(number) {
  await visit(`/?district=${number + 1}`);
  await inPage(async () => {
    while (!document.querySelector(".hint")) await new Promise((resume) => setTimeout(resume, 2));
  });
}

export function finish(results) {
  process.exitCode = results.every(Boolean) ? 0 : 1;
  server.close();
  send("Browser.close");
}
