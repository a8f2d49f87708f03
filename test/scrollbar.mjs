#!/usr/bin/env -S nice node
// Looks at the built site beside a scrollbar that takes up room. A page test's window has none.
// It runs beside the scripts that time hints, so it gives way to them.
import { finish, inPage, openDistrict, resize, rig } from "./lib/browser.mjs";

// Market Square is lit, which gives The Cloisters its power.
const lit = [[1, rig([6, 47], [3, 308], [2, 241])]];

// This runs in the page. The ring is round (199, 77), and is flattened at 203.
async function ringIsClosed() {
  for (let frame = 0; frame < 4; frame++) await new Promise(requestAnimationFrame);
  const canvas = document.querySelector("#board");
  const box = canvas.getBoundingClientRect();
  const isClosed = Array.from({ length: 72 }, (_, i) => i * Math.PI / 36).every((angle) => {
    const meters = [Math.min(199 + 9 * Math.cos(angle), 203), 77 + 9 * Math.sin(angle)];
    const [x, y] = meters.map((it) => (it + 4) / 208);
    const color = canvas.getContext("2d").getImageData(x * canvas.width, y * canvas.height, 1, 1).data;
    const shown = document.elementFromPoint(box.x + x * box.width, box.y + y * box.height);
    return color.join() === "111,244,255,255" && shown === canvas;
  });

  return isClosed && innerWidth > document.documentElement.clientWidth;
}

// This runs in the page. It returns what's wrong with the layout.
async function faults() {
  const [root, canvas] = [document.documentElement, document.querySelector("#board")];
  const widths = new Set();
  for (let frame = 0; frame < 3; frame++) {
    await new Promise(requestAnimationFrame);
    widths.add(canvas.clientWidth);
  }

  const isCutOff = (element) => {
    const box = element.getBoundingClientRect();
    return box.left < 0 || box.right > root.clientWidth;
  };

  const letter = document.querySelector(".pole").getBoundingClientRect();
  return [
    [...document.querySelectorAll("main :is(canvas, h1, a, aside button)")].some(isCutOff) && "cut off",
    root.scrollWidth > root.clientWidth && "scrolls sideways",
    widths.size > 1 && "flickers",
    Math.abs(letter.width - 0.06 * canvas.clientWidth) > 0.5 && "the poles are out of scale",
  ].filter(Boolean);
}

const results = [];
for (const [width, height] of [[500, 800], [390, 700], [640, 950]]) {
  // The ring's line is thin, so reading it takes a screen with small pixels.
  await resize(width, height, 3);
  await openDistrict(2, rig([1, 209], [6, 350], [0, 103], [8, 282]), { lit });
  results.push(await inPage(ringIsClosed));
  console.log(`${width} by ${height}: the ring is ${results.at(-1) ? "closed" : "cut open"}`);
}

// These lie on both sides of each size at which the layout changes, or the scrollbar comes.
const [widths, heights] = [[320, 390, 500, 576, 577, 640, 800, 1280], [280, 513, 600, 700, 800, 950, 1100]];
const windows = widths.flatMap((width) => heights.map((height) => [width, height]));
for (let height = 850; height <= 890; height += 4) windows.push([500, height]);

for (const [width, height] of windows) {
  await resize(width, height);
  const found = await inPage(faults);
  if (found.length > 0) console.log(`${width} by ${height}: ${found.join(", ")}`);
  results.push(found.length === 0);
}

finish(results);
