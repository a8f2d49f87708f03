#!/usr/bin/env -S nice node
// Presses each of the mouse's buttons on the built site. A page test has no middle button.
// It runs beside the scripts that time hints, so it gives way to them.
import { click, finish, inPage, openDistrict, places, resize, rig } from "./lib/browser.mjs";

const chosen = () => inPage(() => document.querySelector(".lamp[aria-pressed='true']").ariaLabel);
const untouched = "Lamp 1, 50° | In the tray | In the tray";

// The left button comes last, and shows that the others did land on their targets.
const expected = {
  right: untouched,
  middle: untouched,
  left: "Lamp 2, 40° | Pole B, facing 149° | In the tray",
};

await resize(1280, 800);
await openDistrict(0, rig(null, null));

const results = [];
for (const [button, wanted] of Object.entries(expected)) {
  await click("Pole B", button);
  await click("Lamp 2, 40°", button);
  const found = [await chosen(), ...await places()].join(" | ");
  console.log(`${button}: ${found}`);
  results.push(found === wanted);
}

finish(results);
