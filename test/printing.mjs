#!/usr/bin/env node
// Prints the built page with and without background graphics, and expects the same paper. A page
// test can't leave backgrounds out. What's on that paper is read in site/src/pictures.tests.
import assert from "node:assert/strict";
import { spawn } from "node:child_process";
import { once } from "node:events";
import { mkdtempSync, readFile, rmSync } from "node:fs";
import { createServer } from "node:http";
import { tmpdir } from "node:os";
import { extname, join } from "node:path";
import { setTimeout as sleep } from "node:timers/promises";

const types = { ".html": "text/html", ".js": "text/javascript", ".svg": "image/svg+xml" };
const server = createServer((request, response) => {
  const path = join(process.env.SITE, request.url === "/" ? "index.html" : request.url);
  readFile(path, (error, body) => {
    response.writeHead(error ? 404 : 200, { "content-type": types[extname(path)] ?? "text/plain" });
    response.end(body);
  });
}).listen(0, "127.0.0.1");
await once(server, "listening");

const profile = mkdtempSync(join(tmpdir(), "printing-"));
const flags = ["--headless", "--remote-debugging-pipe", `--user-data-dir=${profile}`];
if (process.env.STET_NO_BROWSER_SANDBOX === "1") flags.push("--no-sandbox");
const chromium = spawn(process.env.CHROME_PATH ?? "chromium", flags, {
  stdio: ["ignore", "ignore", "ignore", "pipe", "pipe"],
  timeout: 120_000,
});
const closed = once(chromium, "close");

// Each message of its debugging protocol is JSON, and ends in a zero byte.
const waiting = [];
let unread = "";
chromium.stdio[4].on("data", (chunk) => {
  const messages = (unread + chunk).split("\0");
  unread = messages.pop();
  for (const message of messages.map((text) => JSON.parse(text))) waiting[message.id]?.(message);
});

async function send(sessionId, method, params = {}) {
  const reply = new Promise((resolve) => waiting.push(resolve));
  chromium.stdio[3].write(JSON.stringify({ id: waiting.length - 1, sessionId, method, params }) + "\0");
  const { result, error } = await Promise.race([reply, closed.then(() => ({ error: "it closed" }))]);
  assert.equal(error, undefined, `${method} failed: ${JSON.stringify(error)}`);
  return result;
}

async function openExample(scheme) {
  const context = await send(undefined, "Target.createBrowserContext");
  const target = await send(undefined, "Target.createTarget", { url: "about:blank", ...context });
  const { sessionId } = await send(undefined, "Target.attachToTarget", { ...target, flatten: true });
  const features = [{ name: "prefers-color-scheme", value: scheme }];
  await send(sessionId, "Emulation.setEmulatedMedia", { features });
  await send(sessionId, "Page.navigate", { url: `http://127.0.0.1:${server.address().port}/` });
  return sessionId;
}

async function run(tab, expression) {
  return (await send(tab, "Runtime.evaluate", { expression })).result.value;
}

async function expectCount(tab, selector, expected) {
  const count = () => run(tab, `document.querySelectorAll("${selector}").length`);
  for (let tries = 0; tries < 300 && (await count()) !== expected; tries++) await sleep(100);
  assert.equal(await count(), expected, selector);
}

async function print(tab, printBackground) {
  const { data } = await send(tab, "Page.printToPDF", { printBackground });
  return Buffer.from(data, "base64").toString("latin1").replaceAll(/Date \(D:.*?\)/g, "");
}

try {
  for (const scheme of ["light", "dark"]) {
    const tab = await openExample(scheme);
    await expectCount(tab, "td .mark-in_recipe", 15);

    // The grinder goes from K9 to K12, which tags the croissant's almond.
    await run(tab, `document.querySelector(".station[aria-label='Almond grinder']").focus()`);
    for (let i = 0; i < 3; i++) {
      for (const type of ["keyDown", "keyUp"]) {
        await send(tab, "Input.dispatchKeyEvent", { type, key: "ArrowDown" });
      }
    }

    await expectCount(tab, ".station[aria-description^='At K12']", 1);
    await expectCount(tab, "td .gap", 2);
    await expectCount(tab, "td .tag", 1);
    await run(tab, "document.getAnimations().forEach((animation) => animation.finish())");
    const isSame = (await print(tab, false)) === (await print(tab, true));
    assert.ok(isSame, `from ${scheme} mode, something is lost without background graphics`);
  }
} finally {
  await send(undefined, "Browser.close").catch(() => chromium.kill());
  await closed;
  server.close();
  rmSync(profile, { recursive: true, force: true, maxRetries: 5 });
}
