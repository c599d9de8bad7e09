#!/usr/bin/env node
// Ends the browser's graphics process, as a driver's reset does, which wipes every canvas.
import assert from "node:assert/strict";
import { setTimeout as sleep } from "node:timers/promises";
import { becomes, inChromium } from "./chromium.mjs";

// With these, canvases are drawn by a GPU that's made in software.
const flags = [
  "--enable-gpu", "--use-angle=swiftshader", "--enable-unsafe-swiftshader", "--ignore-gpu-blocklist",
  "--enable-gpu-rasterization",
];

// The mean opacity of each square of 10 pixels, from 0 to 255. It reads a copy, since a canvas that's
// often read leaves the GPU.
const picture = (tab) => tab.run(() => {
  const canvas = document.querySelector("canvas");
  const { width, height } = canvas;
  const pen = new OffscreenCanvas(width, height).getContext("2d", { willReadFrequently: true });
  pen.drawImage(canvas, 0, 0);
  const pixels = pen.getImageData(0, 0, width, height).data;
  const across = Math.ceil(width / 10);
  const squares = Array(across * Math.ceil(height / 10)).fill(0);
  for (let y = 0; y < height; y++) {
    for (let x = 0; x < width; x++) {
      squares[Math.floor(y / 10) * across + Math.floor(x / 10)] += pixels[4 * (y * width + x) + 3] / 100;
    }
  }

  return squares;
});

// How many squares differ, in each pair of pictures. Chromium smooths an edge in one way on the GPU
// and in another off it, which changes a square by less than 5.
const differences = (pictures, others) => pictures.map((squares, at) =>
  squares.filter((opacity, square) => !(Math.abs(opacity - others[at][square]) < 5)).length);

// Goes round the rolls, and returns their pictures. The one in play comes last.
async function tour(tab) {
  const pictures = [];
  for (let turn = 0; turn < 3; turn++) {
    await tab.press("r");
    await tab.frames(2);
    pictures.push(await picture(tab));
  }

  return pictures;
}

async function openBegunSheet(tab) {
  await tab.visit("/?sheet=1");
  await tab.prickSecondRow();
  await tab.mouse("mouseMoved", { x: 5, y: 5 }, "none");
}

async function restartGraphics(tab, meanwhile = () => {}) {
  await tab.run(() => {
    window.heard = [];
    const canvas = document.querySelector("canvas");
    canvas.oncontextlost = canvas.oncontextrestored = (event) => { heard.push(event.type); };
  });
  await tab.sendToBrowser("Browser.crashGpuProcess");
  await becomes(() => tab.run(() => heard[0]), "contextlost");
  await meanwhile();
  await becomes(() => tab.run(() => heard.at(-1)), "contextrestored");
}

console.log("After a restart the sheet is drawn as it was, with no input, and so is every other roll");
await inChromium(flags, async (tab) => {
  await openBegunSheet(tab);
  const before = await tour(tab);
  await restartGraphics(tab);
  await becomes(async () => differences([await picture(tab)], [before[2]]), [0]);
  await tab.shows("/?sheet=1 Regular 1: 144 0 16 of 16");
  assert.deepEqual(differences(await tour(tab), before), [0, 0, 0]);
});

// Whatever the page keeps from before a restart or makes during one, a reload has none of it.
const mishaps = {
  "while the roll is changed": (tab) => restartGraphics(tab, () => tab.press("r")),
  "while the window is resized": (tab) => restartGraphics(tab, () => tab.resize(800, 600)),
  "while a pocket is pricked": (tab) => restartGraphics(tab, async () => {
    await tab.click(4, 7);
    await tab.mouse("mouseMoved", { x: 5, y: 5 }, "none");
  }),
  async "while another tab is in front"(tab) {
    const { targetId } = await tab.sendToBrowser("Target.createTarget", { url: "about:blank" });
    await becomes(() => tab.run(() => document.hidden), true);

    // The page's canvas hears nothing while it's hidden.
    await sleep(1000);
    await tab.sendToBrowser("Browser.crashGpuProcess");
    await sleep(1000);
    await tab.sendToBrowser("Target.closeTarget", { targetId });
    await tab.send("Page.bringToFront");
  },
  async "while the page is in the back/forward cache"(tab) {
    await tab.visit("/");
    await restartGraphics(tab);
    await tab.go(-1);
  },
  async "that spares the canvas, which has left the GPU"(tab) {
    for (let read = 0; read < 8; read++) {
      await tab.press("l");
      await tab.frames(2);
      await tab.run(() => { document.querySelector("canvas").getContext("2d").getImageData(0, 0, 1, 1); });
    }

    await tab.sendToBrowser("Browser.crashGpuProcess");
  },
  // After three, Chromium draws without the GPU.
  async "three times over"(tab) {
    for (let count = 0; count < 3; count++) await restartGraphics(tab);
  },
};

for (const [when, mishap] of Object.entries(mishaps)) {
  console.log(`After a restart ${when}, each roll is drawn as a reload draws it`);
  await inChromium(flags, async (tab) => {
    await tab.resize(700, 500);
    await openBegunSheet(tab);
    await tour(tab);
    await mishap(tab);

    // A page that was out of sight only loses its canvas now. Then a puff may have to fade.
    await sleep(1500);
    await becomes(() => tab.run(() => document.querySelector("canvas").getContext("2d").isContextLost()), false);
    await tab.frames(60);
    const untouched = await picture(tab);
    const shown = await tour(tab);
    await tab.reload();
    const fresh = await tour(tab);
    assert.deepEqual(differences([...shown, untouched], [...fresh, fresh[2]]), [0, 0, 0, 0]);
  });
}
