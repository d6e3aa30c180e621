// Serves the built page and drives Chromium, for the scripts that do what a page test can't.
import assert from "node:assert/strict";
import { spawn } from "node:child_process";
import { once } from "node:events";
import fs from "node:fs";
import http from "node:http";
import os from "node:os";
import path from "node:path";
import { setTimeout as sleep } from "node:timers/promises";

const site = http.createServer((request, response) => {
  const file = path.join(process.env.SITE, request.url == "/" ? "index.html" : request.url);
  if (!fs.existsSync(file)) return response.writeHead(404).end();
  response.setHeader("content-type", file.endsWith(".js") ? "text/javascript" : "text/html");
  response.end(fs.readFileSync(file));
}).listen(0, "127.0.0.1");

const profile = fs.mkdtempSync(path.join(os.tmpdir(), "fold-before-sending-"));
const sandbox = process.env.STET_NO_BROWSER_SANDBOX ? ["--no-sandbox"] : [];
const chromium = spawn(
  process.env.CHROME_PATH ?? "chromium",
  ["--headless", "--remote-debugging-pipe", `--user-data-dir=${profile}`, ...sandbox],
  { stdio: ["ignore", "ignore", "ignore", "pipe", "pipe"], timeout: 300_000 },
);

const waiting = [];
let unread = "", sessionId;
chromium.stdio[4].setEncoding("utf8").on("data", data => {
  const messages = (unread + data).split("\0");
  unread = messages.pop();
  for (const message of messages.map(JSON.parse)) waiting[message.id]?.(message);
});

export async function send(method, params = {}) {
  const reply = await new Promise(resolve => {
    const id = waiting.push(resolve) - 1;
    chromium.stdio[3].write(JSON.stringify({ id, method, params, sessionId }) + "\0");
  });
  assert.ifError(reply.error ?? reply.result.exceptionDetails);
  return reply.result;
}

export async function inPage(work, argument = null) {
  const expression = `(${work})(${JSON.stringify(argument)})`;
  return (await send("Runtime.evaluate", { expression, returnByValue: true })).result.value;
}

// Runs `check` on a new game, and then stops the browser and the server.
export async function onScreen({ width, height, mobile }, check) {
  try {
    const { targetId } = await send("Target.createTarget", { url: "about:blank" });
    ({ sessionId } = await send("Target.attachToTarget", { targetId, flatten: true }));
    await send("Emulation.setDeviceMetricsOverride", {
      width, height, mobile, deviceScaleFactor: 1,
    });
    await send("Emulation.setEmulatedMedia", {
      features: [{ name: "prefers-reduced-motion", value: "reduce" }],
    });
    await send("Page.navigate", { url: `http://127.0.0.1:${site.address().port}/` });
    while (!await inPage(() => document.querySelector(".paper") != null)) await sleep(50);
    await check();
  } finally {
    chromium.kill();
    await once(chromium, "close");
    site.close();

    // Its helpers may still be writing there. Unlike rmSync, this lists the folder again to retry.
    await fs.promises.rm(profile, { recursive: true, maxRetries: 5 });
  }
}
