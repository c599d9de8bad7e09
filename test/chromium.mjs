// Drives the built site in Chromium, for the scripts that need what a page test's browser lacks.
import assert from "node:assert/strict";
import { spawn, spawnSync } from "node:child_process";
import { once } from "node:events";
import { mkdtempSync, readFileSync, rmSync, writeFileSync } from "node:fs";
import { createServer } from "node:http";
import { tmpdir } from "node:os";
import { extname, join } from "node:path";
import { setTimeout as sleep } from "node:timers/promises";
import { isDeepStrictEqual } from "node:util";

const types = { ".html": "text/html", ".js": "text/javascript", ".svg": "image/svg+xml" };

// The browser only acts on these keys itself if it's told more than their names.
const browserKeys = {
  " ": { windowsVirtualKeyCode: 32, text: " " },
  Enter: { windowsVirtualKeyCode: 13, text: "\r" },
  Escape: { windowsVirtualKeyCode: 27 },
  Tab: { windowsVirtualKeyCode: 9 },
};

function findChromium() {
  const names = [process.env.CHROME, process.env.CHROME_PATH, "chromium", "google-chrome"];
  const found = names.find((name) => name && spawnSync(name, ["--version"]).status === 0);
  if (found) return found;
  writeFileSync(process.env.SKIP_FILE, "Chromium wasn't found.");
  process.exit(0);
}

async function serveSite() {
  const server = createServer((request, response) => {
    const path = new URL(request.url, "http://127.0.0.1").pathname.replace(/\/$/, "/index.html");
    try {
      const body = readFileSync(join(process.env.SITE, path));
      response.writeHead(200, { "content-type": types[extname(path)] ?? "text/css" }).end(body);
    } catch {
      response.writeHead(404).end();
    }
  });
  await once(server.listen(0, "127.0.0.1"), "listening");
  return server;
}

// Returns a function that sends one of DevTools' commands, and waits for its answer.
function connect(browser) {
  const waiting = new Map();
  let lastId = 0, unread = "";
  browser.stdio[4].setEncoding("utf8").on("data", (chunk) => {
    const messages = (unread + chunk).split("\0");
    unread = messages.pop();
    for (const message of messages.map((text) => JSON.parse(text))) waiting.get(message.id)?.(message);
  });

  return (method, params = {}, sessionId) => new Promise((resolve, reject) => {
    const fail = (why) => reject(new Error(`${method}: ${why}`));
    setTimeout(fail, 60_000, "there was no answer").unref();
    waiting.set(++lastId, ({ result, error }) => error ? fail(error.message) : resolve(result));
    browser.stdio[3].write(JSON.stringify({ id: lastId, method, params, sessionId }) + "\0");
  });
}

// Gives `play` a tab of 1280 by 800, in a new browser that has nothing saved.
export async function inChromium(flags, play) {
  const program = findChromium();
  const server = await serveSite();
  const profile = mkdtempSync(join(tmpdir(), "bubbles-"));
  const browser = spawn(program, [
    "--headless", "--no-sandbox", "--mute-audio", "--disable-background-networking",
    "--remote-debugging-pipe", `--user-data-dir=${profile}`, ...flags,
  ], { detached: true, stdio: ["ignore", "ignore", "ignore", "pipe", "pipe"] });
  const closed = once(browser, "close");
  try {
    const send = connect(browser);
    const { targetId } = await send("Target.createTarget", { url: "about:blank" });
    const { sessionId } = await send("Target.attachToTarget", { targetId, flatten: true });
    const tab = new Tab(send, sessionId, `http://127.0.0.1:${server.address().port}`);
    await tab.resize(1280, 800);
    await play(tab);
  } finally {
    // This ends its helpers too, which would go on writing to the profile.
    process.kill(-browser.pid, "SIGKILL");
    await closed;
    server.close();
    rmSync(profile, { recursive: true, force: true, maxRetries: 10 });
  }
}

// The clock is the real one, and the machine may be slow, so this waits for what's expected.
export async function becomes(read, expected, what) {
  const deadline = Date.now() + 20_000;
  while (Date.now() < deadline) {
    // A page that's being left can't answer.
    if (isDeepStrictEqual(await read().catch(() => undefined), expected)) return;
    await sleep(10);
  }

  assert.deepEqual(await read(), expected, what);
}

class Tab {
  constructor(send, session, origin) {
    this.sendToBrowser = send;
    this.send = (method, params) => send(method, params, session);
    this.origin = origin;
  }

  // Calls a function in the page.
  async run(code, ...args) {
    const { result, exceptionDetails } = await this.send("Runtime.evaluate", {
      expression: `(${code})(...${JSON.stringify(args)})`, awaitPromise: true, returnByValue: true,
    });
    if (exceptionDetails) throw new Error(result.description);
    return result.value;
  }

  frames(count) {
    return this.run(async (count) => { while (count--) await new Promise(requestAnimationFrame); }, count);
  }

  resize(width, height) {
    return this.send("Emulation.setDeviceMetricsOverride", { width, height, deviceScaleFactor: 1, mobile: false });
  }

  // Calls a function in each page that's loaded from now on, before the page's own code.
  async prepare(code) {
    await this.send("Page.enable");
    await this.send("Page.addScriptToEvaluateOnNewDocument", { source: `(${code})()` });
  }

  // Waits for another page to show. Returns whether it came from the back/forward cache.
  async leaveBy(method, params) {
    const left = await this.run(() => window.mark ??= Math.random());
    await this.send(method, params);
    const hasArrived = (left) => window.mark !== left && document.querySelector("canvas") !== null;
    await becomes(() => this.run(hasArrived, left), true, "no other page came");
    await this.frames(3);
    return this.run(() => window.mark !== undefined);
  }

  visit(address) { return this.leaveBy("Page.navigate", { url: this.origin + address }); }

  reload() { return this.leaveBy("Page.reload"); }

  // Back is -1, and Forward is 1.
  async go(steps) {
    const { currentIndex, entries } = await this.send("Page.getNavigationHistory");
    return this.leaveBy("Page.navigateToHistoryEntry", { entryId: entries[currentIndex + steps].id });
  }

  async press(key) {
    for (const type of ["keyDown", "keyUp"]) {
      await this.send("Input.dispatchKeyEvent", { type, key, ...browserKeys[key] });
    }
  }

  // Goes round by Tab until the focus is on this button.
  tabTo(name) {
    const step = async () => {
      await this.press("Tab");
      return this.run(() => document.activeElement.ariaLabel ?? document.activeElement.textContent);
    };
    return becomes(step, name);
  }

  mouse(type, { x, y }, button = "left") {
    return this.send("Input.dispatchMouseEvent", { type, x, y, button, clickCount: 1 });
  }

  // Where a button's middle is in the window.
  button(name) {
    return this.run((name) => {
      const button = [...document.querySelectorAll("button")].find((it) => (it.ariaLabel ?? it.textContent) === name);
      button.scrollIntoView({ block: "nearest" });
      const { x, y, width, height } = button.getBoundingClientRect();
      return { x: x + width / 2, y: y + height / 2 };
    }, name);
  }

  // Where a pocket of the sheet in play is in the window. Rows and columns count from 0.
  pocket(row, column) {
    return this.run((row, column) => {
      const roll = document.querySelector(".rolls [aria-pressed=true]").textContent;
      const [columns, rows] = { Fine: [24, 15], Regular: [16, 10], Jumbo: [8, 5] }[roll];
      const stage = document.querySelector("#sheet").getBoundingClientRect();
      const pitch = Math.min(stage.width / 17.4, stage.height / 9.7) * 16 / columns;
      return {
        x: stage.x + stage.width / 2 + pitch * (column + row % 2 / 2 - (columns - 0.5) / 2),
        y: stage.y + stage.height / 2 + pitch * (row - (rows - 1) / 2) * Math.sqrt(3) / 2,
      };
    }, row, column);
  }

  async click(row, column) {
    const at = await this.pocket(row, column);
    for (const type of ["mousePressed", "mouseReleased"]) await this.mouse(type, at);
  }

  async prickSecondRow() {
    await this.press("4");
    for (let column = 0; column < 16; column++) await this.click(1, column);
  }

  // As in "/?sheet=1 Regular 1: 159 0 1 of 1", which ends with the counts and the total.
  shown() {
    return this.run(() => {
      const texts = (selector) => [...document.querySelectorAll(selector)].map((it) => it.textContent);
      const [number, total = "0"] = texts("hgroup span").map((text) => text.replace(/\D/g, ""));
      const sheet = `${texts(".rolls [aria-pressed=true]")} ${number}`;
      return `/${location.search} ${sheet}: ${texts(".tally dd").join(" ")} of ${total}`;
    });
  }

  shows(expected) { return becomes(() => this.shown(), expected); }
}
