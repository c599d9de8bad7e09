#!/usr/bin/env node
// Back and Forward, with the browser's back/forward cache and without it.
import assert from "node:assert/strict";
import { inChromium } from "./chromium.mjs";

// A new sheet can then be pricked as soon as it's asked for.
const noSlides = "--force-prefers-reduced-motion";

for (const isCached of [true, false]) {
  const flags = isCached ? [noSlides] : [noSlides, "--disable-features=BackForwardCache"];
  const go = async (tab, steps) => assert.equal(await tab.go(steps), isCached, "the cache's use");

  async function prickOneAndLeave(tab) {
    await tab.visit("/?sheet=1");
    await tab.press("4");
    await tab.click(0, 0);
    await tab.visit("/");
  }

  console.log(`Back shows the pops of a later page (cache: ${isCached})`);
  await inChromium(flags, async (tab) => {
    await prickOneAndLeave(tab);
    await tab.prickSecondRow();
    await go(tab, -1);
    await tab.shows("/?sheet=1 Regular 1: 143 0 17 of 17");
    await tab.press("4");
    await tab.click(1, 0);
    await tab.shows("/?sheet=1 Regular 1: 143 0 17 of 17");
    await tab.click(2, 0);
    await go(tab, 1);
    await tab.shows("/?sheet=1 Regular 1: 142 0 18 of 18");
    await tab.reload();
    await tab.shows("/?sheet=1 Regular 1: 142 0 18 of 18");
  });

  console.log(`Back shows a later page's new sheet (cache: ${isCached})`);
  await inChromium(flags, async (tab) => {
    await prickOneAndLeave(tab);
    await tab.press("n");
    await tab.prickSecondRow();
    for (const steps of [-1, 1]) {
      await go(tab, steps);
      await tab.shows("/?sheet=2 Regular 2: 144 0 16 of 17");
    }

    await tab.visit("/?sheet=1");
    await tab.shows("/?sheet=1 Regular 1: 160 0 0 of 17");
  });
}
