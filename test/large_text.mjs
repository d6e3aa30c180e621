#!/usr/bin/env node
// Checks the built page on a phone whose browser has large text. A page test can't set the
// browser's font size, so this drives Chromium itself.
import assert from "node:assert/strict";
import { spawn } from "node:child_process";
import { once } from "node:events";
import fs from "node:fs";
import http from "node:http";
import os from "node:os";
import path from "node:path";
import { setTimeout as sleep } from "node:timers/promises";

// Every fold that can be mailed, as helpers.tests reads them.
const released = fs.readFileSync("site/src/golden/released_letters.txt", "utf8")
  .trimEnd().split("\n").map(line => {
    const [name, , pleats, message] = line.split("|").map(part => part.trim());
    const [number, kind] = name.split(" ");
    const pleat = word => ({ [word[0] == "r" ? "row" : "column"]: word.slice(1) - 1 });
    return { letter: number - 1, kind, message, pleats: pleats.split(/ +/).map(pleat) };
  });

// A game whose letters have no kinds gets the fixed ten bills.
const oldGame = Array.from({ length: 10 }, (_, letter) => ({
  pleats: released.find(it => it.letter == letter && !it.kind).pleats,
}));

const newGame = sentences => sentences.map((message, letter) => {
  const { pleats, kind = "ordinary" } =
    released.find(it => it.letter == letter && it.message == message);
  return { pleats, kind, has_payment_rule: true };
});

const promptGame = newGame([
  "I will pay", "please accept two pounds enclosed", "you will have every penny by Easter",
  "take the spoons and the kettle", "I will pay on Friday", "take two pounds today",
  "I promise you two pounds a week", "I have enclosed two pounds",
]);

const site = http.createServer((request, response) => {
  const file = path.join(process.env.SITE, request.url == "/" ? "index.html" : request.url);
  if (!fs.existsSync(file)) return response.writeHead(404).end();
  response.setHeader("content-type", file.endsWith(".js") ? "text/javascript" : "text/html");
  response.end(fs.readFileSync(file));
}).listen(process.env.PORT, "127.0.0.1");

const profile = fs.mkdtempSync(path.join(os.tmpdir(), "large-text-"));
const chromium = spawn(
  process.env.CHROME_PATH ?? "chromium",
  ["--headless", "--no-sandbox", "--remote-debugging-pipe", `--user-data-dir=${profile}`],
  { stdio: ["ignore", "ignore", "ignore", "pipe", "pipe"], timeout: 300_000 },
);

const waiting = [];
let unread = "", sessionId;
chromium.stdio[4].setEncoding("utf8").on("data", data => {
  const messages = (unread + data).split("\0");
  unread = messages.pop();
  for (const message of messages.map(JSON.parse)) waiting[message.id]?.(message);
});

async function send(method, params = {}) {
  const reply = await new Promise(resolve => {
    const id = waiting.push(resolve) - 1;
    chromium.stdio[3].write(JSON.stringify({ id, method, params, sessionId }) + "\0");
  });
  assert.ifError(reply.error ?? reply.result.exceptionDetails);
  return reply.result;
}

async function inPage(work, argument = null) {
  const expression = `(${work})(${JSON.stringify(argument)})`;
  return (await send("Runtime.evaluate", { expression, returnByValue: true })).result.value;
}

// The page hears of the save as if another tab had written it.
async function showGame(folds, replies_read = folds.length) {
  await inPage(newValue => {
    const key = "correspondence";
    localStorage.setItem(key, newValue);
    dispatchEvent(new StorageEvent("storage", { key, newValue, storageArea: localStorage }));
  }, JSON.stringify({ folds, replies_read }));
  await sleep(50);
  assert.equal(await inPage(() => document.querySelectorAll(".pair").length), folds.length);
}

const setFontSize = standard => send("Page.setFontSizes", { fontSizes: { standard } });

// It measures the words themselves, since they can spill out of their element.
const phrases = () => inPage(() => [...document.querySelectorAll(".phrase")].map(panel => {
  const words = document.createRange();
  words.selectNodeContents(panel.firstElementChild);
  const [text, place] = [words.getBoundingClientRect(), panel.getBoundingClientRect()];
  return {
    words: panel.textContent,
    size: parseFloat(getComputedStyle(panel.firstElementChild).fontSize),
    isWhole: place.left <= text.left && text.right <= place.right
      && place.top <= text.top && text.bottom <= place.bottom,
  };
}));

const faults = [];

async function check() {
  const cases = [
    [oldGame.slice(0, 7), "is more than we get"],
    [oldGame.slice(0, 7), "will take the bed"],
    [oldGame.slice(0, 8), "everything"],
    [promptGame.slice(0, 5), "numbered"],
  ];
  for (const fontSize of [20, 24]) {
    await setFontSize(fontSize);
    for (const [game, words] of cases) {
      await showGame(game);
      const phrase = (await phrases()).find(it => it.words == words);
      if (!phrase.isWhole) faults.push(`at ${fontSize}, "${words}" is cut off`);
    }
  }
}

try {
  const { targetId } = await send("Target.createTarget", { url: "about:blank" });
  ({ sessionId } = await send("Target.attachToTarget", { targetId, flatten: true }));
  await send("Emulation.setDeviceMetricsOverride", {
    width: 390, height: 660, deviceScaleFactor: 1, mobile: true,
  });
  await send("Emulation.setEmulatedMedia", {
    features: [{ name: "prefers-reduced-motion", value: "reduce" }],
  });
  await send("Page.navigate", { url: `http://127.0.0.1:${process.env.PORT}/` });
  while (!await inPage(() => document.querySelector(".paper") != null)) await sleep(50);
  await check();
} finally {
  chromium.kill();
  await once(chromium, "close");
  site.close();
  fs.rmSync(profile, { recursive: true, maxRetries: 5 });
}

for (const fault of faults) console.error(fault);
process.exitCode = faults.length > 0 ? 1 : 0;
