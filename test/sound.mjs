#!/usr/bin/env node
// Listens to the built page on a touch screen, where Chromium allows no sound until a finger has
// been lifted. A page test can't, since it doesn't hear what goes to Web Audio.
import assert from "node:assert/strict";
import { spawn } from "node:child_process";
import { once } from "node:events";
import { mkdtempSync, readFileSync, rmSync } from "node:fs";
import { createServer } from "node:http";
import { tmpdir } from "node:os";
import { extname, join } from "node:path";
import { setTimeout as sleep } from "node:timers/promises";

const types = { ".html": "text/html", ".js": "text/javascript", ".css": "text/css" };
const server = createServer((request, response) => {
  const path = request.url === "/" ? "/index.html" : new URL(request.url, "http://site").pathname;
  try {
    const body = readFileSync(join(process.env.SITE, path));
    response.writeHead(200, { "content-type": types[extname(path)] ?? "" }).end(body);
  } catch {
    response.writeHead(404).end();
  }
}).listen(0, "127.0.0.1");

// Chromium won't start as root with its sandbox, and some containers can't give it one. There it
// goes without, as it does for Stet's own tests. It only loads this page, from the server above.
const hasNoSandbox = process.getuid() === 0 || process.env.STET_NO_BROWSER_SANDBOX === "1";

const profile = mkdtempSync(join(tmpdir(), "maypole-"));
const chromium = spawn(process.env.CHROME_PATH ?? "chromium", [
  "--headless", "--mute-audio", "--remote-debugging-pipe", ...hasNoSandbox ? ["--no-sandbox"] : [],
  "--autoplay-policy=document-user-activation-required", `--user-data-dir=${profile}`,
], { stdio: ["ignore", "ignore", "ignore", "pipe", "pipe"], timeout: 120_000 });
const closed = once(chromium, "close");

// The DevTools protocol ends each message with a zero byte.
const waiting = new Map();
let unread = "", lastId = 0;
chromium.on("exit", () => waiting.forEach(answer => answer({ error: "Chromium has stopped" })));
chromium.stdio[4].on("data", chunk => {
  const messages = (unread + chunk).split("\0");
  unread = messages.pop();
  for (const message of messages.map(text => JSON.parse(text))) waiting.get(message.id)?.(message);
});

async function send(method, params, sessionId) {
  chromium.stdio[3].write(JSON.stringify({ id: ++lastId, method, params, sessionId }) + "\0");
  const { result, error } = await new Promise(answer => waiting.set(lastId, answer));
  assert.equal(error, undefined);
  return result;
}

// This runs in the page, and notes what becomes of each tone.
function listen() {
  window.tones = [];
  const { linearRampToValueAtTime } = AudioParam.prototype, { start } = OscillatorNode.prototype;
  let volume;
  AudioParam.prototype.linearRampToValueAtTime = function (value, time) {
    volume = value;
    return linearRampToValueAtTime.call(this, value, time);
  };
  OscillatorNode.prototype.start = function (time) {
    const tone = { volume, state: this.context.state, isOver: false };
    tones.push(tone);
    this.addEventListener("ended", () => tone.isOver = true);
    return start.call(this, time);
  };
}

// The page opens with the green turned 15 degrees, and Poppy 270 degrees round it.
async function firstVisit() {
  const { browserContextId } = await send("Target.createBrowserContext");
  const { targetId } = await send("Target.createTarget", { url: "about:blank", browserContextId });
  const { sessionId } = await send("Target.attachToTarget", { targetId, flatten: true });
  const call = (method, params) => send(method, params, sessionId);
  const ask = async expression =>
    (await call("Runtime.evaluate", { expression, returnByValue: true })).result.value;
  const until = async expression => {
    while (!await ask(expression)) await sleep(50);
  };

  await call("Page.enable");
  await call("Emulation.setTouchEmulationEnabled", { enabled: true });
  await call("Emulation.setDeviceMetricsOverride",
    { width: 390, height: 800, deviceScaleFactor: 1, mobile: true });
  await call("Page.addScriptToEvaluateOnNewDocument", { source: `(${listen})()` });
  await call("Page.navigate", { url: `http://127.0.0.1:${server.address().port}/` });
  await until(`!!document.querySelector(".dancer")`);

  const onScreen = (x, y) =>
    ask(`new DOMPoint(${x}, ${y}).matrixTransform(green.getScreenCTM()).toJSON()`);
  const touch = (type, ...points) =>
    call("Input.dispatchTouchEvent", { type, touchPoints: points.map(({ x, y }) => ({ x, y })) });
  let degrees = 270;

  return {
    // Drags the rings through so many rows, which are 30 degrees each, and lifts the finger.
    async drag(rows) {
      const feet = await ask(`document.querySelector(".dancer[data-name=Poppy]")
        .getAttribute("transform").match(/[-\\d.]+/g).map(Number)`);
      await touch("touchStart", await onScreen(feet[0], feet[1] - 60));
      for (let row = 0; row < Math.abs(rows); row++) {
        degrees += 30 * Math.sign(rows);
        const angle = (degrees + 15) * Math.PI / 180;
        await touch("touchMove", await onScreen(300 * Math.sin(angle), 120 * Math.cos(angle) - 60));
      }

      await touch("touchEnd");
      await sleep(1000);
    },
    async tap(selector) {
      const box = await ask(`document.querySelector("${selector}").getBoundingClientRect().toJSON()`);
      await touch("touchStart", { x: box.x + box.width / 2, y: box.y + box.height / 2 });
      await touch("touchEnd");
    },
    tally: () => ask(`document.querySelector(".tally").textContent`),
    // How loud each note has been, once they've all died away.
    async heard() {
      // A tone that's started while the sound is held up is saved for whenever it goes on.
      const held = await ask(`tones.filter(tone => tone.state !== "running").length`);
      assert.equal(held, 0, `${held} tones were started while the browser wasn't playing`);
      await until("tones.every(tone => tone.isOver)");
      return ask("tones.map(tone => tone.volume)");
    },
    close: () => send("Target.disposeBrowserContext", { browserContextId }),
  };
}

const bell = 0.05;

try {
  // Whatever the first drag weaves or unweaves, only the second drag's bell sounds.
  for (const rows of [24, -8, 1]) {
    const page = await firstVisit();
    await page.drag(rows);
    assert.deepEqual(await page.heard(), []);
    await page.drag(1);
    assert.equal(await page.tally(), `${6 * (10 + rows)} crossings in ${10 + rows} rows`);
    assert.deepEqual(await page.heard(), [bell]);
    await page.close();
  }

  // After a tap, even the very first note is allowed.
  const page = await firstVisit();
  await page.tap("h1");
  await page.drag(1);
  await page.drag(1);
  assert.deepEqual(await page.heard(), [bell, bell]);
} finally {
  // If it were killed, its other processes would go on writing to the profile.
  chromium.stdio[3].end();
  await closed;
  server.close();
  rmSync(profile, { recursive: true, force: true, maxRetries: 5 });
}
