#!/usr/bin/env node
// Ends the browser's graphics process, as a driver's reset does, which wipes every canvas.
import { becomes, inChromium } from "./chromium.mjs";

// With these, canvases are drawn by a GPU that's made in software.
const flags = [
  "--enable-gpu", "--use-angle=swiftshader", "--enable-unsafe-swiftshader", "--ignore-gpu-blocklist",
  "--enable-gpu-rasterization",
];

// A hash of the canvas's pixels. It reads a copy, since a canvas that's often read leaves the GPU.
const picture = (tab) => tab.run(async () => {
  const canvas = document.querySelector("canvas");
  const pen = new OffscreenCanvas(canvas.width, canvas.height).getContext("2d", { willReadFrequently: true });
  pen.drawImage(canvas, 0, 0);
  const pixels = pen.getImageData(0, 0, canvas.width, canvas.height).data;
  return new BigUint64Array(await crypto.subtle.digest("SHA-256", pixels))[0].toString(16);
});

// Goes round the rolls, and returns their pictures. The one in play comes last.
async function tour(tab) {
  const pictures = [];
  for (let turn = 0; turn < 3; turn++) {
    await tab.press("r");
    await tab.frames(2);
    pictures.push(await picture(tab));
  }

  return pictures;
}

async function openBegunSheet(tab) {
  await tab.visit("/?sheet=1");
  await tab.prickSecondRow();
  await tab.mouse("mouseMoved", { x: 5, y: 5 }, "none");
}

async function restartGraphics(tab, meanwhile = () => {}) {
  await tab.run(() => {
    window.heard = [];
    const canvas = document.querySelector("canvas");
    canvas.oncontextlost = canvas.oncontextrestored = (event) => { heard.push(event.type); };
  });
  await tab.sendToBrowser("Browser.crashGpuProcess");
  await becomes(() => tab.run(() => heard[0]), "contextlost");
  await meanwhile();
  await becomes(() => tab.run(() => heard.at(-1)), "contextrestored");
}

console.log("After a restart the sheet is drawn as it was, with no input, and so is every other roll");
await inChromium(flags, async (tab) => {
  await openBegunSheet(tab);
  const before = await tour(tab);
  await restartGraphics(tab);
  await becomes(() => picture(tab), before[2], "the sheet in play isn't as it was");
  await tab.shows("/?sheet=1 Regular 1: 144 0 16 of 16");
  await becomes(() => tour(tab), before, "another roll isn't as it was");
});
