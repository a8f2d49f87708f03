#!/usr/bin/env node
// Times hints on the built site, in Chromium. A page test can't, since its clock is simulated.
import { connection, finish, inPage, openDistrict, rig, serve } from "./lib/browser.mjs";

const limitMs = 2000;

// Spice Wharf and The Gasworks are lit, which gives Cathedral Close and Old Town their power.
const lit = [
  [7, rig([8, 67], [0, 156], [2, 253], [10, 12], [9, 8])],
  [10, rig([5, 294], [9, 352], [0, 152], [7, 108], [11, 344], [10, 62])],
];

// This was the slowest of some 330 surveyed suburbs with six lamps, which is the most they get.
const suburb = {
  name: "Alder Green",
  buildings: [
    [[147, 0], [200, 0], [200, 36], [144, 61]],
    [[105, 126], [101, 200], [0, 200], [0, 171]],
    [[200, 83], [200, 200], [136, 200], [141, 110]],
    [[0, 0], [112, 0], [109, 60], [0, 35]],
    [[79, 94], [0, 128], [0, 76]],
  ],
  poles: [
    [119, 5], [185, 49], [115, 57], [163, 59], [195, 79], [171, 91], [135, 107], [111, 119],
    [81, 131], [133, 141], [39, 147], [5, 163], [129, 195],
  ],
  lamps: [[30, 12, 0], [30, 5, 283], [20, 0, 180], [20, 4, 239], [20, 11, 61], [20, 1, 244]]
    .map(([spread, pole, aim]) => ({ spread, pole, aim })),
};

// Old Town with every lamp in the tray, Cathedral Close where no one change can win, and then the
// slowest lamps that a search found in three places.
const cases = [
  [11, rig(...Array(7).fill(null))],
  [9, rig([6, 55], [10, 330], [0, 220], [3, 191], [1, 184], [7, 102])],
  [10, rig([0, 5], [9, 156], [5, 118], [3, 191], [7, 349], [4, 122])],
  [11, rig([0, 199], [9, 317], [12, 222], [1, 317], [11, 285], [2, 340], [7, 203])],
  [12, rig([4, 234], [6, 122], [8, 197], [7, 236], [3, 322], [0, 246])],
];

// This runs in the page. It takes every hint, and returns how long each one took.
async function takeHints() {
  const until = async (isReady) => {
    while (!isReady()) await new Promise((resume) => setTimeout(resume, 2));
  };

  const [button, advice] = [".hint", ".advice"].map((it) => document.querySelector(it));
  const times = [];
  while (!button.disabled) {
    const [before, start] = [advice.textContent, performance.now()];
    button.click();
    await until(() => advice.textContent !== before);
    times.push(Math.round(performance.now() - start));
  }

  return times;
}

const connections = {
  good: serve,
  "no worker": (_, response) => response.writeHead(404).end(),
  stalled: () => {},
};

async function isQuick([number, lamps], name = "good") {
  connection.answer = serve;
  await openDistrict(number, lamps, { lit, suburbs: [suburb] });
  connection.answer = connections[name];
  const times = await inPage(takeHints);
  console.log(`district ${number + 1}, ${name}: ${times.join(" ")} ms`);
  return times.length > 1 && times.every((time) => time < limitMs);
}

const results = [];
for (const item of cases) results.push(await isQuick(item));
results.push(await isQuick(cases[1], "no worker"));
results.push(await isQuick(cases[4], "stalled"));
finish(results);
