#!/usr/bin/env node
// Types on other layouts, since a page test can't say where on the keyboard a key is.
import assert from "node:assert/strict";
import { withTab } from "./support/chromium.mjs";

const [control, shift] = [2, 8];

await withTab([], async (tab) => {
  const text = (selector) => tab.evaluate(`document.querySelector("${selector}")?.innerText ?? ""`);
  const marksOnA1 = () => tab.evaluate(`document.querySelector(".hole").ariaLabel.split(".")[0]`);

  async function press(key, code, modifiers = 0) {
    for (const type of ["keyDown", "keyUp"]) {
      await tab.send("Input.dispatchKeyEvent", { type, key, code, modifiers });
    }
  }

  // Russian
  await tab.visit("/?bed=earlies-3");
  await press("д", "KeyL");
  await press("2", "Digit2");
  await press("ь", "KeyM");
  await press("3", "Digit3");
  assert.equal(await marksOnA1(), "A1, from 2 to 3");
  await press("р", "KeyH");
  assert.match(await text(".hint"), /So .* is/);
  await press("с", "KeyC", control);
  assert.equal(await text(".report [role=status]"), "");
  await press("я", "KeyZ", control);
  assert.equal(await marksOnA1(), "A1, at least 2");
  await press("Я", "KeyZ", control + shift);
  assert.equal(await marksOnA1(), "A1, from 2 to 3");

  // French
  await tab.click("Start over");
  await press(",", "KeyM");
  assert.equal(await text(".prompt"), "");
  await press("m", "Semicolon");
  await press("Shift", "ShiftLeft", shift);
  await press("3", "Digit3", shift);
  assert.equal(await marksOnA1(), "A1, at most 3");
});
