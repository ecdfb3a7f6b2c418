#!/usr/bin/env node
// Kills Chromium's graphics process, as a driver's reset would, and expects every picture back.
import assert from "node:assert/strict";
import { setTimeout as sleep } from "node:timers/promises";
import { becomesTrue, withTab } from "./support/chromium.mjs";

const onGpu = ["--enable-gpu", "--use-angle=swiftshader", "--enable-unsafe-swiftshader",
  "--ignore-gpu-blocklist", "--enable-gpu-rasterization", "--disable-gpu-process-crash-limit"];

// Reading a canvas's own pixels would move it off the GPU, so this photographs the screen.
async function photograph(tab) {
  return (await tab.send("Page.captureScreenshot")).data;
}

// Chromium doesn't always smooth edges the same way after a reset, which alters a color by a few
// shades of 255. Anything that's missing from a picture alters one by far more.
const smoothing = 32;

// The most that any pixel's color differs between two photographs. This runs in the page.
async function greatestDifference(photographs) {
  const [one, other] = await Promise.all(photographs.map(async (png) => {
    const image = await createImageBitmap(new Blob([Uint8Array.from(atob(png), (it) => it.charCodeAt(0))]));
    const pen = new OffscreenCanvas(image.width, image.height).getContext("2d", { willReadFrequently: true });
    pen.drawImage(image, 0, 0);
    return pen.getImageData(0, 0, image.width, image.height).data;
  }));
  return one.reduce((most, shade, i) => Math.max(most, Math.abs(shade - other[i])), 0);
}

async function looksLike(tab, earlier) {
  const both = JSON.stringify([earlier, await photograph(tab)]);
  return (await tab.evaluate(`(${greatestDifference})(${both})`)) <= smoothing;
}

async function expectToSurviveReset(tab, what) {
  const before = await photograph(tab);
  await tab.evaluate(`window.isRestored = false;
    addEventListener("contextrestored", () => isRestored = true, { capture: true, once: true })`);
  await tab.sendToBrowser("Browser.crashGpuProcess");
  assert(await becomesTrue(30, () => tab.evaluate("isRestored")), "the browser didn't recover");
  assert(await becomesTrue(5, () => looksLike(tab, before)), `${what} didn't come back`);
}

await withTab(onGpu, async (tab) => {
  await tab.visit("/?bed=prize-7");
  await tab.click("Size 6");
  await tab.click("Try row");
  await sleep(4000);
  await expectToSurviveReset(tab, "the bed");
  await expectToSurviveReset(tab, "after a second reset, the bed");
});

// With reduced motion nothing is repainted for its own sake, so each of these is a still picture.
await withTab([...onGpu, "--force-prefers-reduced-motion"], async (tab) => {
  await tab.visit("/?bed=seedlings-1&marks=300200100100300200200100000");
  for (const button of ["How to play", "Close", "Hint", "Mark it", "Run the belt"]) {
    await tab.click(button);
    await sleep(1000);
    await expectToSurviveReset(tab, `after ${button}, the screen`);
  }
});
