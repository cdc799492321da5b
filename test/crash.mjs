#!/usr/bin/env node
// Kills a real browser soon after some work is saved, and expects to find that work again. A page
// test can't do that, since its browser never dies.
import assert from "node:assert/strict";
import { spawn, spawnSync } from "node:child_process";
import { once } from "node:events";
import fs from "node:fs";
import http from "node:http";
import os from "node:os";
import path from "node:path";
import { setTimeout as sleep } from "node:timers/promises";

const { SITE, SKIP_FILE, CHROME, CHROME_PATH } = process.env;
const chromium = [CHROME, CHROME_PATH, "chromium", "chromium-browser", "google-chrome"]
  .find(name => name && spawnSync(name, ["--version"]).status === 0);
if (!chromium) {
  fs.writeFileSync(SKIP_FILE, "There's no Chromium.");
  process.exit(0);
}

const types = { ".html": "text/html", ".js": "text/javascript", ".css": "text/css" };
const server = http.createServer((request, response) => {
  const { pathname } = new URL(request.url, "http://127.0.0.1");
  const file = path.join(SITE, pathname === "/" ? "index.html" : pathname);
  if (!fs.existsSync(file)) return response.writeHead(404).end();
  response.writeHead(200, { "content-type": types[path.extname(file)] ?? "text/plain" });
  response.end(fs.readFileSync(file));
});
await once(server.listen(0, "127.0.0.1"), "listening");
const url = `http://127.0.0.1:${server.address().port}/`;

const profile = fs.mkdtempSync(path.join(os.tmpdir(), "crash-"));
let browser, send;

function kill() {
  if (browser) process.kill(-browser.pid, "SIGKILL");
  browser = undefined;
}

process.on("exit", () => {
  kill();
  fs.rmSync(profile, { recursive: true, force: true, maxRetries: 10 });
});
setTimeout(() => assert.fail("It took too long."), 180_000);

// Opens the page in the same profile each time, and drives it over the DevTools pipe.
async function open() {
  const flags = ["--headless", "--no-sandbox", "--window-size=1280,900", "--remote-debugging-pipe"];
  browser = spawn(chromium, [...flags, `--user-data-dir=${profile}`], {
    detached: true,
    stdio: ["ignore", "ignore", "ignore", "pipe", "pipe"],
  });
  browser.on("exit", () => {
    const wasKilled = !browser;
    browser = undefined;
    assert(wasKilled, "Chromium stopped by itself.");
  });

  const [input, output] = browser.stdio.slice(3), waiting = [];
  let unread = "", sessionId;
  output.setEncoding("utf8").on("error", () => {}).on("data", chunk => {
    const messages = (unread + chunk).split("\0");
    unread = messages.pop();
    for (const { id, result } of messages.map(text => JSON.parse(text))) waiting[id]?.(result);
  });
  send = (method, params) => new Promise(resolve => {
    input.write(JSON.stringify({ id: waiting.push(resolve) - 1, method, params, sessionId }) + "\0");
  });

  const { targetId } = await send("Target.createTarget", { url });
  ({ sessionId } = await send("Target.attachToTarget", { targetId, flatten: true }));
}

// Runs a function in the page, on the enabled element with this label, once there is one.
async function on(label, action) {
  const expression = `[...document.querySelectorAll("button, input, small, .pad")]
    .filter(it => !it.disabled && [it.ariaLabel, it.textContent.trim(), "." + it.classList[0]]
      .includes(${JSON.stringify(label)}))
    .slice(0, 1).map(${action})`;
  for (let tries = 0; tries < 200; tries++) {
    await sleep(100);
    const found = (await send("Runtime.evaluate", { expression, returnByValue: true }))?.result.value;
    if (found?.length) return found[0];
  }

  assert.fail(`The page doesn't show "${label}".`);
}

const see = label => on(label, () => true);

async function click(...labels) {
  for (const label of labels) await on(label, it => it.click());
}

async function drawLine() {
  const { x, y } = await on(".pad", it => it.getBoundingClientRect().toJSON());
  for (const [type, by] of [["mousePressed", 40], ["mouseMoved", 120], ["mouseReleased", 120]]) {
    await send("Input.dispatchMouseEvent", { type, x: x + by, y: y + 60, button: "left", buttons: 1 });
  }
}

// Chromium soon writes a page's first save to disk, and holds the later ones back for a minute.
await open();
await click("Use Hibiscus");
await sleep(10_000);

await click("Draw one");
await drawLine();
await click("Save motif", "Use Sankofa", "Weights and jars");
await on("Jar of Gold", it => it.select() ?? it.focus());
await send("Input.insertText", { text: "30" });
await on("Jar of Gold", it => it.blur());
await click("Workshop", "Start dyeing", "Done", "Done");
await see("Step 3 of 19");
await sleep(5_000);

const killed = once(browser, "exit");
kill();
await killed;

await open();
await click("Workshop");
await see("Step 3 of 19");
await click("Design", "Weights and jars");
await see("Use My motif");
assert.equal(await on("Jar of Gold", it => it.value), "9.0");
process.exit(0);
