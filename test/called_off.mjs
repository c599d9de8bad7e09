#!/usr/bin/env node
// Presses on a button that are called off. A page test's pointer can't leave the window.
import assert from "node:assert/strict";
import { becomes, inChromium } from "./chromium.mjs";

const outside = { x: 1130, y: 815 };

async function letGoAt(tab, from, to) {
  await tab.mouse("mousePressed", from);
  await tab.mouse("mouseMoved", to);
  await tab.mouse("mouseReleased", to);
}

const aim = async (tab, row, column) => tab.mouse("mouseMoved", await tab.pocket(row, column), "none");

console.log("After a click is called off outside the window, Space and Enter don't cost the sheet");
await inChromium([], async (tab) => {
  await tab.visit("/?sheet=1");
  await tab.prickSecondRow();
  await letGoAt(tab, await tab.button("New sheet"), outside);
  await aim(tab, 4, 7);
  await tab.press("Enter");
  await tab.shows("/?sheet=1 Regular 1: 144 0 16 of 16");
  await tab.press(" ");
  await tab.shows("/?sheet=1 Regular 1: 143 0 17 of 17");

  await letGoAt(tab, await tab.button("Jumbo"), outside);
  await aim(tab, 4, 8);
  await tab.press(" ");
  await tab.shows("/?sheet=1 Regular 1: 142 0 18 of 18");
  await tab.tabTo("New sheet");
  await tab.press(" ");
  await tab.shows("/?sheet=2 Regular 2: 160 0 0 of 18");
});

const touch = (tab, type, ...touchPoints) => tab.send("Input.dispatchTouchEvent", { type, touchPoints });

// Each starts a press at a place, and makes no click there.
const ways = {
  "let go outside the window": (tab, at) => letGoAt(tab, at, outside),
  "let go on the table": (tab, at) => letGoAt(tab, at, { x: 5, y: 400 }),
  async "never heard to end"(tab, at) {
    await tab.mouse("mousePressed", at);
    await tab.mouse("mouseMoved", outside);
  },
  "made with the right button": (tab, at) => tab.mouse("mousePressed", at, "right"),
  async "slid off by a finger"(tab, at) {
    await touch(tab, "touchStart", at);
    await touch(tab, "touchMove", { x: at.x - 100, y: at.y });
    await touch(tab, "touchEnd");
  },
  async "interrupted on a touch screen"(tab, at) {
    await touch(tab, "touchStart", at);
    await touch(tab, "touchCancel");
  },
};

// Working any button changes one of these.
const settings = (tab) => tab.run(() =>
  [...document.querySelectorAll("hgroup span:first-child, [aria-pressed=true], h2")]
    .map((it) => it.ariaLabel ?? it.textContent));

const popped = (tab) => tab.run(() => Number(document.querySelector(".popped dd").textContent));

// Enter does nothing, and Space pricks a pocket, on the sheet that was in play.
async function expectKeysOnSheet(tab, expectedSettings) {
  await tab.press("Enter");
  assert.deepEqual(await settings(tab), expectedSettings);
  const count = await popped(tab);
  await tab.press("4");
  await aim(tab, Math.floor(count / 8), count % 8);
  await tab.press(" ");
  assert.equal(await popped(tab), count + 1);
  await tab.press("2");
  assert.deepEqual(await settings(tab), expectedSettings);
}

for (const [way, callOff] of Object.entries(ways)) {
  await inChromium(["--force-prefers-reduced-motion"], async (tab) => {
    // The news of a flat sheet has a button too. With no long timers, it stays.
    await tab.prepare(() => {
      const start = setTimeout;
      window.setTimeout = (run, ms, ...rest) => start(run, ms > 1000 ? 1e9 : ms, ...rest);
    });
    await tab.visit("/?sheet=1&roll=jumbo");
    await tab.press("4");
    for (let pocket = 0; pocket < 40; pocket++) await tab.click(Math.floor(pocket / 8), pocket % 8);
    await tab.shows("/?sheet=2&roll=jumbo Jumbo 2: 40 0 0 of 40");
    await tab.press("2");
    const before = await settings(tab);

    // The names are read from the page, so a button that's added later is tested too.
    const names = await tab.run(() =>
      [...document.querySelectorAll("button")].map((it) => it.ariaLabel ?? it.textContent));
    assert(names.includes("New sheet") && names.includes("Dismiss"));
    for (const name of names) {
      for (const isReachedByTab of [false, true]) {
        console.log(`A press on ${name} that's ${way} (after Tab: ${isReachedByTab})`);
        if (isReachedByTab) await tab.tabTo(name);
        await callOff(tab, await tab.button(name));
        await expectKeysOnSheet(tab, before);
      }
    }

    console.log(`A press in the help that's ${way}`);
    await tab.tabTo("Help");
    await tab.press("Enter");
    await tab.tabTo("Back to the bubbles");
    await callOff(tab, await tab.button("Back to the bubbles"));
    for (const key of ["Enter", " "]) await tab.press(key);
    assert.deepEqual(await settings(tab), [...before, "How it works"]);
    await tab.press("Escape");
    await becomes(() => settings(tab), before);
    await expectKeysOnSheet(tab, before);
  });
}
