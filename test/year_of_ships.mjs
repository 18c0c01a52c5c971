#!/usr/bin/env node
// Times the built page in Chromium, with 180 ships in four walled bays. It goes by the processor
// time of the page's own thread, so that other work on the machine doesn't count.
import assert from "node:assert/strict";
import { spawn } from "node:child_process";
import { once } from "node:events";
import fs from "node:fs";
import http from "node:http";
import os from "node:os";
import path from "node:path";

const mostSeconds = 10;
const march1 = 20_878;

const span = (x1, y1, x2, y2) => ({ from: { x: x1, y: y1 }, to: { x: x2, y: y2 } });

function yearOfShips(tonsFewerEachTime) {
  const lines = [...[10, 55, 100, 145, 190].map((x) => span(x, 25, x, 65)), span(10, 65, 190, 65)];
  const cargoes = Array.from({ length: 180 }, (_, i) => ({
    id: i + 1, name: "Salt", ship: "", material: "salt", density: 1200, slope: 32,
    tons: 8000 - tonsFewerEachTime * i, arrives: march1 + 2 * i, stay: 2,
    crest: span(27 + 45 * (i % 4), 48, 38 + 45 * (i % 4), 48),
  }));
  return { yard: { walls: lines.map((line, i) => ({ id: i + 1, line, height: 5 })) }, cargoes };
}

const types = { ".html": "text/html", ".js": "text/javascript", ".css": "text/css" };
const server = http.createServer((request, response) => {
  const file = path.join(process.env.SITE, request.url === "/" ? "index.html" : request.url);
  if (!fs.existsSync(file)) return response.writeHead(404).end();
  response.writeHead(200, { "content-type": types[path.extname(file)] ?? "text/plain" });
  response.end(fs.readFileSync(file));
});
await once(server.listen(0, "127.0.0.1"), "listening");

const profile = fs.mkdtempSync(path.join(os.tmpdir(), "quay-"));
const browser = spawn(
  process.env.CHROME_PATH || "chromium",
  ["--headless", "--no-sandbox", "--remote-debugging-pipe", `--user-data-dir=${profile}`],
  { stdio: ["ignore", "ignore", "ignore", "pipe", "pipe"] },
);
process.on("exit", () => browser.kill());
setTimeout(() => assert.fail("the page didn't finish in five minutes"), 300_000).unref();

const waiting = new Map();
let received = "", lastId = 0, sessionId;
browser.stdio[4].setEncoding("utf8").on("data", (text) => {
  const messages = (received + text).split("\0");
  received = messages.pop();
  for (const message of messages.map((it) => JSON.parse(it))) waiting.get(message.id)?.(message);
});

async function send(method, params = {}) {
  browser.stdio[3].write(JSON.stringify({ id: ++lastId, sessionId, method, params }) + "\0");
  return (await new Promise((resolve) => waiting.set(lastId, resolve))).result;
}

// It's undefined while a page is being replaced.
async function run(expression) {
  const reply = await send("Runtime.evaluate", { expression, awaitPromise: true, returnByValue: true });
  return reply?.result.value;
}

const texts = (selector) => run(`[...document.querySelectorAll("${selector}")].map(it => it.textContent)`);

async function untilDrawn(selector) {
  while (!(await texts(selector))?.length) await new Promise((resolve) => setTimeout(resolve, 50));
  await run("new Promise(resolve => requestAnimationFrame(() => requestAnimationFrame(resolve)))");
}

// The count begins again each time that the page is loaded.
async function secondsSoFar() {
  const { metrics } = await send("Performance.getMetrics");
  return metrics.find((metric) => metric.name === "ThreadTime").value;
}

async function check(what, before) {
  await untilDrawn(".manifest");
  const seconds = (await secondsSoFar()) - before;
  console.log(`${what} took ${seconds.toFixed(1)} s`);
  assert.ok(0 < seconds && seconds < mostSeconds, `${what} should take under ${mostSeconds} s`);
  assert.deepEqual(await texts("#warnings li"), []);
  const lines = await texts(".arrivals .hint");
  assert.equal(lines.length, 444);
  assert.match(lines[1], /^Salt: 4,016 t must go by Mar 2(, 2027)?\. It goes just in time\.$/);
}

const { targetId } = await send("Target.createTarget", { url: "about:blank" });
({ sessionId } = await send("Target.attachToTarget", { targetId, flatten: true }));
await send("Emulation.setLocaleOverride", { locale: "en-US" });
await send("Emulation.setFocusEmulationEnabled", { enabled: true });
await send("Performance.enable");
await send("Page.navigate", { url: `http://127.0.0.1:${server.address().port}/` });
await untilDrawn(".manifest");

for (const tonsFewerEachTime of [0, 1]) {
  const plan = JSON.stringify(yearOfShips(tonsFewerEachTime));
  await run(`localStorage.setItem("plan", ${JSON.stringify(plan)}); document.body.remove()`);
  await send("Page.reload");
  await check("Opening the plan", 0);

  await run(`[...document.querySelectorAll("[role=tab]")].find(it => it.textContent == "Walls").click()`);
  await untilDrawn(".inspector input");
  await run(`document.querySelector(".inspector input").focus(); document.activeElement.select()`);
  const before = await secondsSoFar();
  await send("Input.insertText", { text: "6" });
  await run("document.activeElement.blur()");
  await check("Raising a wall", before);
  assert.equal(await run("JSON.parse(localStorage.plan).yard.walls[0].height"), 6);
}

sessionId = undefined;
send("Browser.close");
await once(browser, "exit");
server.close();
fs.rmSync(profile, { recursive: true, force: true, maxRetries: 5 });
