#!/usr/bin/env node
// Reads back the built page's pixels with forced colors on, as in Windows' contrast themes. A page
// test can't turn those on, so this drives Chromium itself.
import assert from "node:assert/strict";
import { spawn } from "node:child_process";
import { EventEmitter, once } from "node:events";
import fs from "node:fs";
import http from "node:http";
import os from "node:os";
import path from "node:path";

const { SITE, CHROME, CHROME_PATH } = process.env;
const types = { ".html": "text/html", ".js": "text/javascript", ".svg": "image/svg+xml" };

const server = http.createServer((request, response) => {
  const name = new URL(request.url, "http://site").pathname.replace(/\/$/, "/index.html");
  fs.readFile(path.join(SITE, name), (error, body) => {
    response.writeHead(error ? 404 : 200, { "content-type": types[path.extname(name)] ?? "" });
    response.end(body);
  });
});
await once(server.listen(0, "127.0.0.1"), "listening");

// Chromium won't start its sandbox as root.
const profile = fs.mkdtempSync(path.join(os.tmpdir(), "high-contrast-"));
const flags = ["--headless", "--remote-debugging-pipe", `--user-data-dir=${profile}`];
if (process.getuid() === 0) flags.push("--no-sandbox");
const chromium = spawn(CHROME_PATH ?? CHROME ?? "chromium", flags, {
  stdio: ["ignore", "ignore", "ignore", "pipe", "pipe"],
});

const messages = new EventEmitter();
let unread = "";
chromium.stdio[4].setEncoding("utf8").on("data", (text) => {
  const whole = (unread + text).split("\0");
  unread = whole.pop();
  for (const message of whole.map((json) => JSON.parse(json))) {
    messages.emit(message.method ?? `reply ${message.id}`, message);
  }
});

const heard = async (name) =>
  (await once(messages, name, { signal: AbortSignal.timeout(60_000) }))[0];

let sent = 0;
let sessionId;

async function send(method, params = {}) {
  chromium.stdio[3].write(`${JSON.stringify({ id: ++sent, method, params, sessionId })}\0`);
  const { result, error } = await heard(`reply ${sent}`);
  assert.ifError(error);
  return result;
}

// Runs a function in the page.
async function inPage(run, ...values) {
  const { result, exceptionDetails } = await send("Runtime.evaluate", {
    expression: `(${run})(...${JSON.stringify(values)})`,
    awaitPromise: true,
    returnByValue: true,
  });
  assert.ifError(exceptionDetails?.exception.description);
  return result.value;
}

// Waits for a button that starts with these words, clicks it, and lets the page be drawn.
const click = (selector, words) =>
  inPage(async (selector, words) => {
    const find = () =>
      [...document.querySelectorAll(selector)].find((it) => it.textContent.trim().startsWith(words));
    while (!find()) await new Promise(requestAnimationFrame);
    find().click();
    for (let frame = 0; frame < 3; frame++) await new Promise(requestAnimationFrame);
  }, selector, words);

// Plays a shove to its end, and hides the toast, which would lie over the tree.
async function openEnded([heading, speed, spin], [width, height], theme) {
  const features = [
    { name: "forced-colors", value: "active" },
    { name: "prefers-color-scheme", value: theme },
    { name: "prefers-reduced-motion", value: "reduce" },
  ];
  await send("Emulation.setEmulatedMedia", { features });
  await send("Emulation.setDeviceMetricsOverride", { width, height, deviceScaleFactor: 1, mobile: false });
  const url = `http://127.0.0.1:${server.address().port}/?heading=${heading}&speed=${speed}&spin=${spin}`;
  await Promise.all([heard("Page.loadEventFired"), send("Page.navigate", { url })]);
  await click("button", "Shove!");
  await click("button", "Skip to the end");
  await inPage(() => document.querySelector(".toasts")?.style.setProperty("display", "none"));
}

// This runs in the page, and reads a picture of it. A mark shows if it has WCAG's contrast of 3 with
// its row, and words can be read if they have 4.5.
async function read(png) {
  const bytes = Uint8Array.from(atob(png), (letter) => letter.charCodeAt(0));
  const picture = await createImageBitmap(new Blob([bytes]));
  const pen = new OffscreenCanvas(picture.width, picture.height).getContext("2d");
  pen.drawImage(picture, 0, 0);
  const { data } = pen.getImageData(0, 0, picture.width, picture.height);
  const light = (x, y) =>
    [0.2126, 0.7152, 0.0722].reduce((sum, weight, channel) => {
      const value = data[4 * (Math.round(y) * picture.width + Math.round(x)) + channel] / 255;
      return sum + weight * (value <= 0.04045 ? value / 12.92 : ((value + 0.055) / 1.055) ** 2.4);
    }, 0.05);
  const contrast = (lights) => Math.max(...lights) / Math.min(...lights);
  const span = (from, to) => Array.from({ length: Math.round(to - from) }, (_, step) => from + step);
  const isReadable = ({ left, top, right, bottom }) =>
    contrast(span(left, right).flatMap((x) => span(top, bottom).map((y) => light(x, y)))) >= 4.5;

  const boxOf = (selector, within = document) => within.querySelector(selector).getBoundingClientRect();
  const wordsIn = (name) => ({ ...name.getBoundingClientRect().toJSON(), left: boxOf("svg", name).right + 2 });
  const rows = [...document.querySelectorAll(".tree li")].map((row) => ({
    name: row.textContent.replace("†", "").trim(),
    words: wordsIn(row.querySelector(".name")),
    bar: boxOf(".life", row),
    line: boxOf(".descent", row),
  }));
  const pastLanes = boxOf(".lane").right + 6;
  const stands = (x, y) => contrast([light(x, y), light(pastLanes, y)]) >= 3;
  const barAt = (x, y) =>
    rows.find(({ bar }) => bar.left - 1 <= x && x <= bar.right + 1 && bar.top - 1 <= y && y <= bar.bottom + 1);

  const side = boxOf("#side");
  const heightBox = (meters) => {
    const top = side.top + 0.7 * side.height * (1 - meters / 5200) + 3;
    return { left: side.right - 50, top, right: side.right - 8, bottom: top + 10 };
  };

  return {
    rows: rows.map(({ name, words, bar, line }) => ({
      name,
      hasName: isReadable(words),
      hasBar: span(bar.left, bar.right - 2).every((x) => span(bar.top, bar.bottom).some((y) => stands(x, y))),
      hasLine:
        line.height > 0 &&
        span(line.top, line.bottom).every((y) => stands(line.left, y) || barAt(line.left, y)),
      from: barAt(line.left, line.top)?.name,
      to: barAt(line.left, line.bottom)?.name,
    })),
    heights: [2000, 4000].filter((meters) => isReadable(heightBox(meters))),
  };
}

const look = async () => inPage(read, (await send("Page.captureScreenshot")).data);

async function checkDefaultShove(theme) {
  await openEnded([65, 60, 9], [1280, 800], theme);
  for (const isChosen of [false, true]) {
    if (isChosen) await click(".tree button", "Faro ground finch");
    const { rows, heights } = await look();
    const parentOf = (name) => rows.find((row) => row.name === name).from;
    assert.deepEqual(
      {
        bars: rows.filter((row) => row.hasBar).length,
        lines: rows.filter((row) => row.hasLine).length,
        parents: ["Alba cactus finch", "Faro ground finch"].map(parentOf),
        heights,
      },
      { bars: 29, lines: 28, parents: ["Alba ground finch", "Espuma ground finch"], heights: [2000, 4000] },
    );
  }
}

// Whichever species is chosen, every row is whole, and hangs from the parent that its card names.
async function checkEveryChoice(shove, size, theme) {
  await openEnded(shove, size, theme);
  const pictures = [await look()];
  const wanted = [];
  for (const [at, { name }] of pictures[0].rows.entries()) {
    await click(".tree button", name);
    const parent = await inPage(() => document.querySelectorAll(".note .link")[1]?.textContent);
    wanted.push({ name, hasName: true, hasBar: true, hasLine: at > 0, from: parent ?? name, to: name });
    pictures.push(await look());
  }

  assert.ok(wanted.length >= 10);
  for (const picture of pictures) assert.deepEqual(picture, { rows: wanted, heights: [2000, 4000] });
}

// The key to the bands of habitat has to match the canvases, whose colors aren't forced.
async function checkKey() {
  await click("[role=tab]", "Islands");
  const colors = () =>
    inPage(() => [...document.querySelectorAll(".habitats li")].map((it) => getComputedStyle(it).borderTopColor));
  const forced = await colors();
  await send("Emulation.setEmulatedMedia", { features: [] });
  assert.deepEqual(forced, await colors());
  assert.equal(new Set(forced).size, 5);
}

try {
  const { targetId } = await send("Target.createTarget", { url: "about:blank" });
  ({ sessionId } = await send("Target.attachToTarget", { targetId, flatten: true }));
  await send("Page.enable");
  for (const theme of ["dark", "light"]) {
    console.log(`In a ${theme} theme`);
    await checkEveryChoice([200, 47, -13], [1280, 800], theme);
    await checkEveryChoice([90, 20, 0], [390, 1400], theme);
    await checkKey();
    await checkDefaultShove(theme);
  }
} finally {
  chromium.kill();
  await once(chromium, "close");
  server.close();
  fs.rmSync(profile, { recursive: true, force: true, maxRetries: 10 });
}
