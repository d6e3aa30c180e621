#!/usr/bin/env node
// Checks the built page on a phone whose browser has large text. A page test can't set the
// browser's font size, so this drives Chromium itself. To run it alone:
//     stet build && SITE=site/tmp/site test/large_text.mjs
import assert from "node:assert/strict";
import fs from "node:fs";
import { setTimeout as sleep } from "node:timers/promises";
import { inPage, onScreen, send } from "./chromium.mjs";

// Every fold that can be mailed, as helpers/released.tests reads them.
const released = fs.readFileSync("site/src/golden/released_letters.txt", "utf8")
  .trimEnd().split("\n").map(line => {
    const [name, , pleats, message] = line.split("|").map(part => part.trim());
    const [number, kind] = name.split(" ");
    const pleat = word => ({ [word[0] == "r" ? "row" : "column"]: word.slice(1) - 1 });
    return { letter: number - 1, kind, message, pleats: pleats.split(/ +/).map(pleat) };
  });

// A game whose letters have no kinds gets the threats.
const oldGame = Array.from({ length: 10 }, (_, letter) => ({
  pleats: released.find(it => it.letter == letter && !it.kind).pleats,
}));

const newGame = sentences => sentences.map((message, letter) => {
  const { pleats, kind = "ordinary" } =
    released.find(it => it.letter == letter && it.message == message);
  return { pleats, kind, has_payment_rule: true };
});

const promptGame = newGame([
  "I will pay", "please accept two pounds enclosed", "you will have every penny by Easter",
  "take the spoons and the kettle", "I will pay on Friday", "take two pounds today",
  "I promise you two pounds a week", "I have enclosed two pounds", "I will pay in full",
  "here is all I have",
]);

const tenderGame = newGame([
  "I am so sorry", "please accept two pounds enclosed", "come for a walk on Sunday",
  "I think of you often", "I shall wait for you", "I enclose two pounds",
  "the swans are my heart for you", "walk me home", "you are all I ask", "I love you",
]);

// The page hears of the save as if another tab had written it.
async function showGame(folds, replies_read = folds.length) {
  await inPage(newValue => {
    const key = "correspondence";
    localStorage.setItem(key, newValue);
    dispatchEvent(new StorageEvent("storage", { key, newValue, storageArea: localStorage }));
  }, JSON.stringify({ folds, replies_read }));
  await sleep(50);
  assert.equal(await inPage(() => document.querySelectorAll(".pair").length), folds.length);
}

const setFontSize = standard => send("Page.setFontSizes", { fontSizes: { standard } });

// It measures the words themselves, since they can spill out of their element.
const phrases = () => inPage(() => [...document.querySelectorAll(".phrase")].map(panel => {
  const words = document.createRange();
  words.selectNodeContents(panel.firstElementChild);
  const [text, place] = [words.getBoundingClientRect(), panel.getBoundingClientRect()];
  return {
    words: panel.textContent,
    size: parseFloat(getComputedStyle(panel.firstElementChild).fontSize),
    isWhole: place.left <= text.left && text.right <= place.right
      && place.top <= text.top && text.bottom <= place.bottom,
  };
}));

const faults = [];

const pleat = line => inPage(label => {
  const tab = document.querySelector(`[aria-label="${label}"]`);
  tab.scrollIntoView({ block: "center" });
  const { x, y, width, height } = tab.getBoundingClientRect();
  document.elementFromPoint(x + width / 2, y + height / 2).closest("button").click();
}, `Pleat ${line}`).then(() => sleep(50));

const countPleated = () => inPage(() => document.querySelectorAll(".pleated").length);

async function checkWidth(screen) {
  const isTooWide = await inPage(() => [...document.querySelectorAll("html, dialog")]
    .some(box => box.scrollWidth > box.clientWidth));
  if (isTooWide) faults.push(`${screen} scrolls sideways`);
}

async function checkDialog(name, button) {
  await inPage(button => document.querySelector(button).click(), button);
  await sleep(50);
  await checkWidth(`at 24, ${name}`);
  await inPage(() => document.querySelector("dialog[open]").requestClose());
}

// Returns the bill's title.
async function checkBill(game) {
  await showGame(game);
  const title = await inPage(() => document.querySelector(".head .title").textContent);
  await setFontSize(16);
  const usual = await phrases();
  assert(usual.length >= 15 && usual.every(phrase => phrase.size == 13.44));
  for (let fontSize = 16; fontSize <= 24; fontSize++) {
    await setFontSize(fontSize);
    await checkWidth(`at ${fontSize}, ${title}`);
    for (const [i, { words, size, isWhole }] of (await phrases()).entries()) {
      const phrase = `at ${fontSize}, "${words}" on ${title}`;
      if (!isWhole) faults.push(`${phrase} is cut off`);
      if (fontSize > 16 && size <= usual[i].size) faults.push(`${phrase} hasn't grown`);
      if (words.length <= 5 && size < 0.839 * fontSize) faults.push(`${phrase} is held back`);
    }
  }

  for (const line of ["row 5", "column 3"]) {
    await pleat(line);
    assert(await countPleated() > 0);
    await pleat(line);
    assert.equal(await countPleated(), 0);
  }

  return title;
}

async function check() {
  const games = [
    ...oldGame.map((_, letter) => oldGame.slice(0, letter)),
    ...[promptGame, tenderGame].flatMap(game => [4, 5, 7, 8].map(letter => game.slice(0, letter))),
  ];
  const titles = new Set();
  for (const game of games) {
    titles.add(await checkBill(game));
    if (game.length == 0) continue;
    await showGame(game, game.length - 1);
    await checkWidth(`at 24, the reply to letter ${game.length}`);
  }

  assert.equal(titles.size, 18);
  for (const game of [oldGame, promptGame, tenderGame]) {
    await showGame(game);
    const ending = await inPage(() => document.querySelector("#heading").textContent);
    titles.add(ending);
    await checkWidth(`at 24, ${ending}`);
    for (let letter = 1; letter <= 10; letter++) {
      await checkDialog(`swan ${letter} of ${ending}`, `.flock li:nth-child(${letter}) button`);
    }
  }

  assert(["Ruin", "Forgiveness", "Romance"].every(ending => titles.has(ending)));
  await checkDialog("the small print", ".colophon button");
  await checkDialog("the question about starting over", "main .primary");
}

await onScreen({ width: 390, height: 660, mobile: true }, check);

for (const fault of faults) console.error(fault);
process.exitCode = faults.length > 0 ? 1 : 0;
