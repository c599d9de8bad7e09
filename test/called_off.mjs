#!/usr/bin/env node
// Presses on a button that are called off. A page test's pointer can't leave the window.
import { inChromium } from "./chromium.mjs";

const outside = { x: 1130, y: 815 };

async function letGoAt(tab, from, to) {
  await tab.mouse("mousePressed", from);
  await tab.mouse("mouseMoved", to);
  await tab.mouse("mouseReleased", to);
}

const aim = async (tab, row, column) => tab.mouse("mouseMoved", await tab.pocket(row, column), "none");

console.log("After a click is called off outside the window, Space and Enter don't cost the sheet");
await inChromium([], async (tab) => {
  await tab.visit("/?sheet=1");
  await tab.prickSecondRow();
  await letGoAt(tab, await tab.button("New sheet"), outside);
  await aim(tab, 4, 7);
  await tab.press("Enter");
  await tab.shows("/?sheet=1 Regular 1: 144 0 16 of 16");
  await tab.press(" ");
  await tab.shows("/?sheet=1 Regular 1: 143 0 17 of 17");

  await letGoAt(tab, await tab.button("Jumbo"), outside);
  await aim(tab, 4, 8);
  await tab.press(" ");
  await tab.shows("/?sheet=1 Regular 1: 142 0 18 of 18");
  await tab.tabTo("New sheet");
  await tab.press(" ");
  await tab.shows("/?sheet=2 Regular 2: 160 0 0 of 18");
});
