#!/usr/bin/env node
// Kills Chromium's graphics process, as a driver's reset would, and expects every picture back.
import assert from "node:assert/strict";
import { setTimeout as sleep } from "node:timers/promises";
import { becomesTrue, withTab } from "./support/chromium.mjs";

const onGpu = ["--enable-gpu", "--use-angle=swiftshader", "--enable-unsafe-swiftshader",
  "--ignore-gpu-blocklist", "--enable-gpu-rasterization", "--disable-gpu-process-crash-limit"];

// Reading a canvas's own pixels would move it off the GPU, so this photographs the screen.
async function photograph(tab) {
  return (await tab.send("Page.captureScreenshot")).data;
}

async function expectToSurviveReset(tab, what) {
  const before = await photograph(tab);
  await tab.evaluate(`window.isRestored = false;
    addEventListener("contextrestored", () => isRestored = true, { capture: true, once: true })`);
  await tab.sendToBrowser("Browser.crashGpuProcess");
  assert(await becomesTrue(30, () => tab.evaluate("isRestored")), "the browser didn't recover");
  assert(await becomesTrue(5, async () => (await photograph(tab)) == before), `${what} didn't come back`);
}

await withTab(onGpu, async (tab) => {
  await tab.visit("/?bed=prize-7");
  await tab.click("Size 6");
  await tab.click("Try row");
  await sleep(4000);
  await expectToSurviveReset(tab, "the bed");
  await expectToSurviveReset(tab, "after a second reset, the bed");
});

// With reduced motion nothing is repainted for its own sake, so each of these is a still picture.
await withTab([...onGpu, "--force-prefers-reduced-motion"], async (tab) => {
  await tab.visit("/?bed=seedlings-1&marks=300200100100300200200100000");
  for (const button of ["How to play", "Close", "Hint", "Mark it", "Run the belt"]) {
    await tab.click(button);
    await sleep(1000);
    await expectToSurviveReset(tab, `after ${button}, the screen`);
  }
});
