#!/usr/bin/env node
// Checks that a drag with the mouse's middle button pleats nothing. A page test can drag only with
// the left one, so this drives Chromium itself.
import assert from "node:assert/strict";
import { setTimeout as sleep } from "node:timers/promises";
import { inPage, onScreen, send } from "./chromium.mjs";

// Drags "you kindly" 70 pixels to the right, and returns the arrows of the lines that are pleated.
async function dragWith(button) {
  const { x, y } = await inPage(() => [...document.querySelectorAll(".phrase")]
    .find(phrase => phrase.textContent == "you kindly").getBoundingClientRect().toJSON());
  for (const [type, across] of [["mousePressed", 0], ["mouseMoved", 70], ["mouseReleased", 70]]) {
    await send("Input.dispatchMouseEvent", { type, button, x: x + 20 + across, y: y + 20 });
  }

  await sleep(200);
  return inPage(() => [...document.querySelectorAll("[aria-pressed=true]")].map(it => it.ariaLabel));
}

await onScreen({ width: 1280, height: 800, mobile: false }, async () => {
  assert.deepEqual(await dragWith("middle"), []);
  assert.deepEqual(await dragWith("left"), ["Pleat column 2"]);
});
