#!/usr/bin/env node
// Looks at the built site beside a scrollbar that takes up room. A page test's window has none.
import { finish, inPage, openDistrict, resize, rig } from "./lib/browser.mjs";

// Market Square is lit, which gives The Cloisters its power.
const lit = [[1, rig([6, 47], [3, 308], [2, 241])]];

// This runs in the page. The ring is round (199, 77), and is flattened at 203.
async function ringIsClosed() {
  for (let frame = 0; frame < 4; frame++) await new Promise(requestAnimationFrame);
  const canvas = document.querySelector("#board");
  const box = canvas.getBoundingClientRect();
  const isClosed = Array.from({ length: 72 }, (_, i) => i * Math.PI / 36).every((angle) => {
    const meters = [Math.min(199 + 9 * Math.cos(angle), 203), 77 + 9 * Math.sin(angle)];
    const [x, y] = meters.map((it) => (it + 4) / 208);
    const [red, green] = canvas.getContext("2d").getImageData(x * canvas.width, y * canvas.height, 1, 1).data;
    const shown = document.elementFromPoint(box.x + x * box.width, box.y + y * box.height);
    return green > 160 && green > red && shown === canvas;
  });

  return isClosed && innerWidth > document.documentElement.clientWidth;
}

const results = [];
await openDistrict(2, rig([1, 209], [6, 350], [0, 103], [8, 282]), { lit });
for (const [width, height] of [[500, 800], [390, 700], [640, 950]]) {
  await resize(width, height);
  results.push(await inPage(ringIsClosed));
  console.log(`${width} by ${height}: the ring is ${results.at(-1) ? "closed" : "cut open"}`);
}

finish(results);
