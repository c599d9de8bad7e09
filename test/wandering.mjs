#!/usr/bin/env node
// Draws walks through one tab's history, and compares each step with a model that has only one
// sheet for each roll. The seeds are fixed, so a failure repeats.
import assert from "node:assert/strict";
import { becomes, inChromium } from "./chromium.mjs";

const sizes = { Fine: 360, Regular: 160, Jumbo: 40 };
const rolls = Object.keys(sizes);

const whole = (number) => ({ number, flat: new Set() });
const link = (roll, number) => `/?sheet=${number}${roll === "Regular" ? "" : `&roll=${roll.toLowerCase()}`}`;
const rollOf = (address) => rolls.find((roll) => address.endsWith(roll.toLowerCase())) ?? "Regular";

async function walk(tab, seed) {
  const below = (count) => (seed = seed * 48271 % 2147483647) % count;
  const kept = { Regular: whole(1) };
  let roll = "Regular", total = 0, fromCache = 0;

  async function go(steps) {
    const { currentIndex, entries } = await tab.send("Page.getNavigationHistory");
    const entry = entries[currentIndex + steps];
    if (!entry?.url.startsWith(tab.origin)) return;
    roll = rollOf(entry.url);
    fromCache += await tab.go(steps);
  }

  const steps = {
    async prick() {
      const column = below(8);
      await tab.press("4");
      await tab.click(0, column);
      total += !kept[roll].flat.has(column);
      kept[roll].flat.add(column);
    },
    async nextSheet() {
      kept[roll] = whole(kept[roll].number + 1);

      // A request is ignored during the pause after the last.
      const ask = async () => { await tab.press("n"); return (await tab.shown()).split(" ")[2]; };
      await becomes(ask, `${kept[roll].number}:`);
    },
    async nextRoll() {
      const { number } = kept[roll];
      roll = rolls[(rolls.indexOf(roll) + 1) % rolls.length];
      kept[roll] ??= whole(number);
      await tab.press("r");
    },
    async openLink() {
      roll = rolls[below(rolls.length)];
      const number = 1 + below(3);
      if (kept[roll]?.number !== number) kept[roll] = whole(number);
      await tab.visit(link(roll, number));
    },
    openBare: () => tab.visit("/"),
    reload: () => tab.reload(),
    back: () => go(-1),
    farBack: () => go(-3),
    forward: () => go(1),
  };

  const likelier = ["prick", "prick", "nextSheet", "openBare", "back"];
  const choices = [...Object.keys(steps), ...likelier, ...likelier];
  const taken = [];
  await tab.visit("/?sheet=1");
  while (taken.length < 60) {
    taken.push(choices[below(choices.length)]);
    await steps[taken.at(-1)]();
    const { number, flat } = kept[roll];
    const counts = `${sizes[roll] - flat.size} 0 ${flat.size}`;
    await tab.shows(`${link(roll, number)} ${roll} ${number}: ${counts} of ${total}`).catch((error) => {
      console.log(`After ${taken.join(", ")}`);
      throw error;
    });
  }

  return fromCache;
}

for (const [seed, isCached] of [[20270109, true], [19570401, true], [20270109, false]]) {
  const flags = ["--force-prefers-reduced-motion"];
  if (!isCached) flags.push("--disable-features=BackForwardCache");
  console.log(`Seed ${seed} (cache: ${isCached})`);
  await inChromium(flags, async (tab) => assert.equal(await walk(tab, seed) > 0, isCached, "the cache's use"));
}
