#!/usr/bin/env -S nice node
// Counts the notes that the built site plays. A page test can't hear them.
// It runs beside the scripts that time hints, so it gives way to them.
import {
  beforeEachPage, click, drag, finish, inPage, openDistrict, places, resize, revisitDistrict, rig,
} from "./lib/browser.mjs";

// This runs in the page. Each note is an oscillator of its own.
function countNotes() {
  window.noteCount = 0;
  const start = AudioScheduledSourceNode.prototype.start;
  OscillatorNode.prototype.start = function (...values) {
    window.noteCount++;
    start.apply(this, values);
  };
}

// The 50° lamp stays on pole D, facing 65°. Each step gives where it leaves the 40° lamp, which
// wins from 239°, and how many notes it plays.
const steps = [
  [() => drag("Pole A", "Pole B"), "Pole B, facing 149°", 1],
  [() => click("Undo"), "Pole A, facing 238°", 1],
  [() => click("Turn counterclockwise"), "Pole A, facing 237°", 0],
  [() => click("Turn clockwise"), "Pole A, facing 238°", 0],
  [() => click("Turn clockwise"), "Pole A, facing 239°", 4],
  [() => click("Turn clockwise"), "Pole A, facing 240°", 0],
  [() => revisitDistrict(0), "Pole A, facing 240°", 0],
  [() => click("Pole A"), "Pole A, facing 240°", 0],
  [() => click("Take down"), "In the tray", 0],
];

await beforeEachPage(countNotes);
await resize(1280, 800);

const results = [];
for (const isMuted of [false, true]) {
  await openDistrict(0, rig([3, 65], [0, 238]));
  if (isMuted) await click("Turn sound off");
  for (const [act, wantedPlace, wantedNotes] of steps) {
    await inPage(() => window.noteCount = 0);
    await act();
    const [place, notes] = [(await places())[1], await inPage(() => window.noteCount)];
    console.log(`sound ${isMuted ? "off" : "on"}, ${place}: ${notes} notes`);
    results.push(place === wantedPlace && notes === (isMuted ? 0 : wantedNotes));
  }
}

finish(results);
