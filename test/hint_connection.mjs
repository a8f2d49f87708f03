#!/usr/bin/env node
// Asks the built site for hints on a bad connection. A page test can't, since it fakes the worker.
import { setTimeout as sleep } from "node:timers/promises";
import { connection, finish, inPage, openDistrict, rig, serve } from "./lib/browser.mjs";

const limitMs = 2000;
const verdict = "These poles can win";
const firstStep = /^Turn the rose 40° lamp on pole D /;

// What the server has still to do when the connection comes back.
const held = [];

const stalled = (request, response) => held.push(() => serve(request, response));
const slow = (ms) => (request, response) => {
  const answer = () => response.headersSent || serve(request, response);
  setTimeout(answer, ms);
  held.push(answer);
};

const stalledHalfway = (request, response) => serve(request, {
  writeHead: (...head) => ({
    end(body = "") {
      response.writeHead(...head).write(body.slice(0, body.length / 2));
      held.push(() => response.end(body.slice(body.length / 2)));
    },
  }),
});

const stalledAfterWorker = (request, response) => {
  serve(request, response);
  if (request.url.includes("worker")) connection.answer = stalled;
};

const connections = {
  stalled,
  "stalled halfway": stalledHalfway,
  "stalled once a worker has loaded": stalledAfterWorker,
  refused: (request) => request.socket.destroy(),
  ...Object.fromEntries([250, 500, 1000, 3000].map((ms) => [`${ms} ms late`, slow(ms)])),
};

// This runs in the page. It returns the hint, or null if none comes in time.
async function takeHint(limitMs) {
  const advice = document.querySelector(".advice");
  const [before, end] = [advice.textContent, performance.now() + limitMs];
  document.querySelector(".hint").click();
  while (performance.now() < end) {
    if (advice.textContent !== before) return advice.textContent;
    await new Promise((resume) => setTimeout(resume, 2));
  }

  return null;
}

const screen = () => inPage(() => document.body.innerText + document.querySelector(".hint").ariaBusy);

async function openOn(answer) {
  connection.answer = serve;
  await openDistrict(0, rig([0, 243], [3, 90]));
  connection.answer = answer;
}

// Lets everything through, and returns whether the screen stayed as it was.
async function comesBackQuietly() {
  const before = await screen();
  connection.answer = serve;
  for (const release of held.splice(0)) release();
  await sleep(700);
  return await screen() === before;
}

async function givesHints(name) {
  const first = await inPage(takeHint, limitMs);
  const isQuiet = await comesBackQuietly();
  const second = await inPage(takeHint, limitMs);
  console.log(`${name}: ${first ?? "no hint"} | ${isQuiet ? "quiet" : "changed"} | ${second}`);
  return first === verdict && isQuiet && firstStep.test(second);
}

const results = [];
for (const [name, answer] of Object.entries(connections)) {
  await openOn(answer);
  results.push(await givesHints(name));
}

// A turn drops the hint that's on its way, so it mustn't turn up later, or spoil the next.
await openOn(stalled);
await inPage(takeHint, 0);
await inPage(async () => {
  for (const label of ["Turn clockwise", "Undo"]) {
    await new Promise((resume) => setTimeout(resume, 20));
    document.querySelector(`[aria-label="${label}"]`).click();
  }
});

results.push(await comesBackQuietly());
connection.answer = stalled;
results.push(await givesHints("stalled again, after a hint was dropped"));
finish(results);
