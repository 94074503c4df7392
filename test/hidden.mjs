#!/usr/bin/env node
// A browser slows the timers of a page that's hidden, and Stet's test tabs don't. So this drives
// the built page in Chromium, and makes each kind of search with the window in view and minimized.
import assert from "node:assert/strict";
import { spawn } from "node:child_process";
import { once } from "node:events";
import { mkdtemp, readFile, rm } from "node:fs/promises";
import { createServer } from "node:http";
import { tmpdir } from "node:os";
import { extname, join } from "node:path";
import { setTimeout as sleep } from "node:timers/promises";

const types = { ".html": "text/html", ".js": "text/javascript", ".css": "text/css" };
const server = createServer(async (request, response) => {
  const path = request.url === "/" ? "/index.html" : request.url;
  const body = await readFile(join(process.env.SITE, path)).catch(() => null);
  response.writeHead(body ? 200 : 404, { "content-type": types[extname(path)] ?? "text/plain" });
  response.end(body);
}).listen(0, "127.0.0.1");
await once(server, "listening");
const url = `http://127.0.0.1:${server.address().port}/`;

const profile = await mkdtemp(join(tmpdir(), "hidden-"));
const chromium = spawn(
  process.env.CHROME_PATH ?? process.env.CHROME ?? "chromium",
  ["--headless", "--no-sandbox", "--remote-debugging-pipe", `--user-data-dir=${profile}`],
  { stdio: ["ignore", "ignore", "ignore", "pipe", "pipe"], timeout: 300_000 },
);
const exited = once(chromium, "close");

const awaited = new Map();
let unread = "";
let sessionId;
chromium.stdio[4].setEncoding("utf8").on("data", (text) => {
  const messages = (unread + text).split("\0");
  unread = messages.pop();
  for (const message of messages.map(JSON.parse)) awaited.get(message.id)?.(message);
});

async function send(method, params = {}) {
  const id = awaited.size + 1;
  const reply = new Promise((resolve) => awaited.set(id, resolve));
  chromium.stdio[3].write(JSON.stringify({ id, method, params, sessionId }) + "\0");
  const { result, error } = await Promise.race([reply, exited.then(() => ({ error: "it quit" }))]);
  assert.ifError(error);
  return result;
}

// Runs a function in the page.
async function ask(question, ...values) {
  const expression = `(${question})(...${JSON.stringify(values)})`;
  const reply = await send("Runtime.evaluate", { expression, returnByValue: true });
  assert.ifError(reply.exceptionDetails);
  return reply.result.value;
}

// Returns how many milliseconds it took for the answer to be yes.
async function until(question, limit = 60_000) {
  const start = performance.now();
  while (!(await ask(question))) {
    assert(performance.now() - start < limit, `still not true after ${limit} ms: ${question}`);
    await sleep(50);
  }

  return Math.round(performance.now() - start);
}

async function set_hidden(is_hidden) {
  const { windowId } = await send("Browser.getWindowForTarget");
  const bounds = { windowState: is_hidden ? "minimized" : "normal" };
  await send("Browser.setWindowBounds", { windowId, bounds });
  await until(is_hidden ? () => document.hidden : () => !document.hidden);
}

const is_idle = () =>
  document.querySelector("#finalists h2") && !document.querySelector(".looking.shown, progress");

async function open_with(lines) {
  await set_hidden(false);
  await ask((order) => localStorage.setItem("order", order), JSON.stringify({ lines }));
  await ask(() => (window.is_stale = true));
  await send("Page.reload");
  await until(() => !window.is_stale && document.readyState === "complete");
  await until(is_idle);
}

// Presses the button, perhaps hides the page at once, and waits for the search that it starts.
async function search(lines, button, is_hidden, limit, tries_left = 2) {
  await open_with(lines);
  await ask((selector) => document.querySelector(selector).click(), button);
  assert(!(await ask(is_idle)), "no search has begun");
  await set_hidden(is_hidden);
  const time = await until(is_idle, limit);

  // Chromium has been seen to show a page again by itself, and such a run measures nothing.
  if ((await ask(() => document.hidden)) !== is_hidden) {
    assert(tries_left > 0, "the window won't stay as it was put");
    return search(lines, button, is_hidden, limit, tries_left - 1);
  }

  return { time, answer: await ask(() => document.querySelector(".results").textContent) };
}

async function expect_same_when_hidden(title, lines, button) {
  const shown = await search(lines, button, false);
  const hidden = await search(lines, button, true, 2 * shown.time + 5000);
  assert.equal(hidden.answer, shown.answer);
  console.log(`${title}: ${shown.time} ms in view, and ${hidden.time} ms hidden`);
}

function line(quantity, name, [length, width, height], grams, marks = {}) {
  return { item: { name, size: { length, width, height }, grams, ...marks }, quantity };
}

const eggs = line(6, "Dozen eggs", [300, 105, 70], 760, { is_upright: true, is_fragile: true });
const cola = line(15, "Cola six-pack", [200, 135, 120], 2150, { is_upright: true });
const fifty_nine = [
  eggs,
  cola,
  line(7, "Flour", [110, 80, 170], 1010),
  line(8, "Corn flakes", [190, 70, 290], 560),
  line(8, "Baguette", [560, 70, 55], 250, { is_fragile: true }),
  line(15, "Tea bags", [140, 75, 70], 130),
];
const search_harder = ".doubts button";
const more_flour = `[aria-label="One more Flour"]`;

try {
  const { targetId } = await send("Target.createTarget", { url });
  ({ sessionId } = await send("Target.attachToTarget", { targetId, flatten: true }));
  await until(is_idle);
  await expect_same_when_hidden("The look for a split of sixty items", fifty_nine, more_flour);
  await expect_same_when_hidden("Search harder for a split", [cola], search_harder);
  await expect_same_when_hidden("Search harder for single cartons", [eggs], search_harder);
} finally {
  chromium.kill();
  await exited;
  server.close();
  await rm(profile, { recursive: true, maxRetries: 5 });
}
