#!/usr/bin/env node
// The built site works at the top of a website and in any folder. A page test can't show that,
// since it doesn't load the built files from their addresses.
import assert from "node:assert/strict";
import { spawn } from "node:child_process";
import { once } from "node:events";
import { mkdtempSync, readFileSync, rmSync } from "node:fs";
import { createServer } from "node:http";
import { tmpdir } from "node:os";
import { join } from "node:path";
import { setTimeout as sleep } from "node:timers/promises";

const { SITE, CHROME, CHROME_PATH } = process.env;

// Like a firm's website, this has nothing of ours outside the one folder.
let folder, missing;
const server = createServer((request, response) => {
  const path = request.url.split("?")[0];
  try {
    assert(path.startsWith(folder));
    const file = readFileSync(join(SITE, path.slice(folder.length) || "index.html"));
    response.setHeader("Content-Type", path.endsWith(".js") ? "text/javascript" : "text/html");
    response.setHeader("Cache-Control", "no-store").end(file);
  } catch {
    if (path !== "/favicon.ico") missing.push(path);
    response.writeHead(404).end();
  }
}).listen(0, "127.0.0.1");
await once(server, "listening");
const origin = `http://127.0.0.1:${server.address().port}`;

// Chromium's sandbox won't start as root, and it's shown only our own page.
const profile = mkdtempSync(join(tmpdir(), "folders-"));
const browser = spawn(
  CHROME ?? CHROME_PATH ?? "chromium",
  ["--headless", "--no-sandbox", "--remote-debugging-pipe", `--user-data-dir=${profile}`],
  { stdio: ["ignore", "ignore", "ignore", "pipe", "pipe"], timeout: 180_000 },
);
const closed = once(browser, "close");

// This is the DevTools protocol, in which each message is JSON and then a zero byte.
const waiting = [];
let unread = "";
browser.stdio[4].setEncoding("utf8").on("data", (text) => {
  const messages = (unread + text).split("\0");
  unread = messages.pop();
  for (const { id, result } of messages.map((json) => JSON.parse(json))) waiting[id]?.(result);
});

function send(method, params, sessionId) {
  const reply = new Promise((resolve) => {
    const id = waiting.push(resolve) - 1;
    browser.stdio[3].write(JSON.stringify({ id, method, params, sessionId }) + "\0");
  });
  return Promise.race([reply, closed]);
}

// This runs in the page. It opens Change the designs, and reads a style from two of the sheets.
function look() {
  document.querySelectorAll("[role=tab]")[2]?.click();
  return {
    plans: [...document.querySelectorAll(".plan")].map((plan) => getComputedStyle(plan).display),
    color: document.body && getComputedStyle(document.body).getPropertyValue("--stale"),
    stale: document.querySelector(".measure-stale .side-a .amount")?.textContent,
  };
}

async function visit(path) {
  const { targetId } = await send("Target.createTarget", { url: origin + path });
  const { sessionId } = await send("Target.attachToTarget", { targetId, flatten: true });
  let seen;
  for (let tries = 0; tries < 300 && !seen?.stale && missing.length === 0; tries++) {
    await sleep(100);
    const call = { expression: `(${look})()`, returnByValue: true };
    seen = (await send("Runtime.evaluate", call, sessionId))?.result?.value;
  }

  await send("Target.closeTarget", { targetId });
  return seen;
}

try {
  for (folder of ["/", "/air/", "/schools/larkfield/", "/our%20work/v1.2/"]) {
    for (const path of [folder, `${folder}index.html`]) {
      missing = [];
      const seen = await visit(path);
      assert.deepEqual(missing, [], `at ${path}, the page asks for ${missing}`);
      assert.deepEqual(seen, { plans: ["grid", "grid"], color: "#e8604c", stale: "84 min" });
      console.log(`${path} works`);
    }
  }
} finally {
  await send("Browser.close");
  await closed;
  server.close();
  rmSync(profile, { recursive: true, force: true, maxRetries: 5 });
}
