#!/usr/bin/env node
// Back and Forward, with the browser's back/forward cache and without it.
import assert from "node:assert/strict";
import { setTimeout as sleep } from "node:timers/promises";
import { becomes, inChromium } from "./chromium.mjs";

// A new sheet can then be pricked as soon as it's asked for.
const noSlides = "--force-prefers-reduced-motion";

const buttonsOn = (tab) => tab.run(() =>
  [...document.querySelectorAll("[aria-pressed=true]")].map((it) => it.ariaLabel ?? it.textContent));

for (const isCached of [true, false]) {
  const cacheFlags = isCached ? [] : ["--disable-features=BackForwardCache"];
  const flags = [noSlides, ...cacheFlags];
  const go = async (tab, steps) => assert.equal(await tab.go(steps), isCached, "the cache's use");

  async function prickOneAndLeave(tab) {
    await tab.visit("/?sheet=1");
    await tab.press("4");
    await tab.click(0, 0);
    await tab.visit("/");
  }

  console.log(`Back shows the pops of a later page (cache: ${isCached})`);
  await inChromium(flags, async (tab) => {
    await prickOneAndLeave(tab);
    await tab.prickSecondRow();
    await go(tab, -1);
    await tab.shows("/?sheet=1 Regular 1: 143 0 17 of 17");
    await tab.press("4");
    await tab.click(1, 0);
    await tab.shows("/?sheet=1 Regular 1: 143 0 17 of 17");
    await tab.click(2, 0);
    await go(tab, 1);
    await tab.shows("/?sheet=1 Regular 1: 142 0 18 of 18");
    await tab.reload();
    await tab.shows("/?sheet=1 Regular 1: 142 0 18 of 18");
  });

  console.log(`Back shows a later page's new sheet (cache: ${isCached})`);
  await inChromium(flags, async (tab) => {
    await prickOneAndLeave(tab);
    await tab.press("n");
    await tab.prickSecondRow();
    for (const steps of [-1, 1]) {
      await go(tab, steps);
      await tab.shows("/?sheet=2 Regular 2: 144 0 16 of 17");
    }

    await tab.visit("/?sheet=1");
    await tab.shows("/?sheet=1 Regular 1: 160 0 0 of 17");
  });

  console.log(`Only a cached page keeps its tool and its lamp, but any keeps the sound (cache: ${isCached})`);
  await inChromium(cacheFlags, async (tab) => {
    const sheet = "/?sheet=2 Regular 2: 159 0 1 of 1";
    await tab.visit("/?sheet=1");
    for (const key of ["4", "l", "s", "n"]) await tab.press(key);

    // A prick does nothing until the slide has ended.
    await becomes(async () => { await tab.click(0, 0); return tab.shown(); }, sheet);
    assert.deepEqual(await buttonsOn(tab), ["Regular", "Needle", "Lamp"]);
    await tab.visit("/");
    await tab.shows(sheet);
    assert.deepEqual(await buttonsOn(tab), ["Regular", "Fingertip"]);
    await go(tab, -1);
    await tab.shows(sheet);
    assert.deepEqual(await buttonsOn(tab), isCached ? ["Regular", "Needle", "Lamp"] : ["Regular", "Fingertip"]);
  });

  console.log(`With nothing saved, Back shows what the browser has kept (cache: ${isCached})`);
  await inChromium(flags, async (tab) => {
    await tab.prepare(() => {
      Storage.prototype.setItem = () => { throw new DOMException("", "QuotaExceededError"); };
    });
    await prickOneAndLeave(tab);
    await go(tab, -1);
    await tab.shows(`/?sheet=1 Regular 1: ${isCached ? "159 0 1 of 1" : "160 0 0 of 0"}`);
  });
}

console.log("A cascade that was cut short doesn't go on after Back");
await inChromium([], async (tab) => {
  await tab.visit("/?sheet=42");
  await tab.press("3");
  await tab.mouse("mousePressed", await tab.pocket(4, 3));
  await tab.mouse("mouseMoved", await tab.pocket(4, 12));
  await becomes(async () => (await tab.shown()).endsWith(" of 0"), false);
  await tab.visit("/");
  const left = await tab.shown();
  assert.equal(await tab.go(-1), true, "the cache's use");
  await sleep(1000);
  assert.equal(await tab.shown(), left);
});

console.log("The address follows the sheet after Back from a fragment");
await inChromium([], async (tab) => {
  await tab.visit("/?sheet=1");
  await tab.run(() => { location.hash = "top"; });
  await tab.press("n");
  await tab.shows("/?sheet=2 Regular 2: 160 0 0 of 0");
  await tab.run(() => new Promise((resolve) => { onpopstate = () => resolve(); history.back(); }));
  await tab.shows("/?sheet=2 Regular 2: 160 0 0 of 0");
});
