#!/usr/bin/env node
// Times hints on the built site, in Chromium. A page test can't, since its clock is simulated.
import { spawn, spawnSync } from "node:child_process";
import { mkdtempSync, readFileSync, rmSync, writeFileSync } from "node:fs";
import { createServer } from "node:http";
import { tmpdir } from "node:os";
import { extname, join } from "node:path";

const limitMs = 2000;

const rig = (...mounts) => ({ mounts: mounts.map((it) => it && { pole: it[0], aim: it[1] }) });

// Spice Wharf and The Gasworks are lit, which gives Cathedral Close and Old Town their power.
const lit = [
  [7, rig([8, 67], [0, 156], [2, 253], [10, 12], [9, 8])],
  [10, rig([5, 294], [9, 352], [0, 152], [7, 108], [11, 344], [10, 62])],
];

// This was the slowest of some 330 surveyed suburbs with six lamps, which is the most they get.
const suburb = {
  name: "Alder Green",
  buildings: [
    [[147, 0], [200, 0], [200, 36], [144, 61]],
    [[105, 126], [101, 200], [0, 200], [0, 171]],
    [[200, 83], [200, 200], [136, 200], [141, 110]],
    [[0, 0], [112, 0], [109, 60], [0, 35]],
    [[79, 94], [0, 128], [0, 76]],
  ],
  poles: [
    [119, 5], [185, 49], [115, 57], [163, 59], [195, 79], [171, 91], [135, 107], [111, 119],
    [81, 131], [133, 141], [39, 147], [5, 163], [129, 195],
  ],
  lamps: [[30, 12, 0], [30, 5, 283], [20, 0, 180], [20, 4, 239], [20, 11, 61], [20, 1, 244]]
    .map(([spread, pole, aim]) => ({ spread, pole, aim })),
};

// The ticket's two largest cases, and then the slowest lamps that a search found in three places.
const cases = [
  [11, rig(...Array(7).fill(null))],
  [9, rig([6, 55], [10, 330], [0, 220], [3, 191], [1, 184], [7, 102])],
  [10, rig([0, 5], [9, 156], [5, 118], [3, 191], [7, 349], [4, 122])],
  [11, rig([0, 199], [9, 317], [12, 222], [1, 317], [11, 285], [2, 340], [7, 203])],
  [12, rig([4, 234], [6, 122], [8, 197], [7, 236], [3, 322], [0, 246])],
];

// This runs in the page. It takes every hint, and returns how long each one took.
async function takeHints() {
  const until = async (isReady) => {
    while (!isReady()) await new Promise((resume) => setTimeout(resume, 2));
  };

  await until(() => document.querySelector(".hint"));
  const [button, advice] = [".hint", ".advice"].map((it) => document.querySelector(it));
  const times = [];
  while (!button.disabled) {
    const [before, start] = [advice.textContent, performance.now()];
    button.click();
    await until(() => advice.textContent !== before);
    times.push(Math.round(performance.now() - start));
  }

  return times;
}

const chromium = [process.env.CHROME_PATH, process.env.CHROME, "chromium", "google-chrome"]
  .find((name) => name && spawnSync(name, ["--version"]).status === 0);
if (!chromium) {
  writeFileSync(process.env.SKIP_FILE, "there's no Chromium");
  process.exit(0);
}

let servesWorker = true;
const server = createServer((request, response) => {
  const path = request.url.split("?")[0];
  try {
    if (path.includes("worker") && !servesWorker) throw new Error("withheld");
    const body = readFileSync(join(process.env.SITE, path === "/" ? "index.html" : path));
    const type = extname(path) === ".js" ? "text/javascript" : "text/html";
    response.writeHead(200, { "content-type": type, "cache-control": "no-store" }).end(body);
  } catch {
    response.writeHead(404).end();
  }
}).listen(0, "127.0.0.1");

// Chromium's sandbox can't start as root, and it only opens this project's own page.
const profile = mkdtempSync(join(tmpdir(), "hint-time-"));
const flags = ["--headless", "--no-sandbox", "--remote-debugging-pipe", `--user-data-dir=${profile}`];
const browser = spawn(chromium, flags, { stdio: ["ignore", "ignore", "pipe", "pipe", "pipe"] });
process.on("exit", () => browser.kill());

// Its helpers write to the profile until they end, which is when its standard error closes.
browser.stderr.resume();
browser.on("close", () => {
  rmSync(profile, { recursive: true, force: true, maxRetries: 5 });
  process.exit();
});

const waiting = new Map();
let unread = "", lastId = 0;
browser.stdio[4].on("data", (chunk) => {
  const texts = (unread + chunk).split("\0");
  unread = texts.pop();
  for (const text of texts) {
    const message = JSON.parse(text);
    waiting.get(message.id ?? message.method)?.(message.result);
  }
});

const next = (key) => new Promise((resolve) => waiting.set(key, resolve));
function send(method, params, sessionId) {
  browser.stdio[3].write(JSON.stringify({ id: ++lastId, method, params, sessionId }) + "\0");
  return next(lastId);
}

process.exitCode = 1;
setTimeout(() => browser.kill(), 55_000);
const { targetId } = await send("Target.createTarget", { url: "about:blank" });
const { sessionId } = await send("Target.attachToTarget", { targetId, flatten: true });
await send("Page.enable", {}, sessionId);

async function visit(path, expression) {
  const loaded = next("Page.loadEventFired");
  await send("Page.navigate", { url: `http://127.0.0.1:${server.address().port}${path}` }, sessionId);
  await loaded;
  const options = { expression, awaitPromise: true, returnByValue: true };
  return (await send("Runtime.evaluate", options, sessionId)).result.value;
}

async function isQuick([number, lamps]) {
  const progress = JSON.stringify({ lit, latest: [[number, lamps]], suburbs: [suburb] });
  await visit("/licenses.txt", `localStorage.setItem("progress", ${JSON.stringify(progress)})`);
  const times = await visit(`/?district=${number + 1}`, `(${takeHints})()`);
  console.log(`district ${number + 1}${servesWorker ? "" : ", no worker"}: ${times.join(" ")} ms`);
  return times.length > 1 && times.every((time) => time < limitMs);
}

const results = [];
for (const item of cases) results.push(await isQuick(item));
servesWorker = false;
results.push(await isQuick(cases[1]));

process.exitCode = results.every(Boolean) ? 0 : 1;
server.close();
send("Browser.close");
