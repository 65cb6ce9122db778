#!/usr/bin/env node
// With forced colors, the browser paints no backgrounds. This looks at what's left of the page.
import assert from "node:assert/strict";
import { withPage } from "./support/chromium.mjs";

const mean = (pixels) => pixels.reduce((sum, pixel) => sum + pixel) / pixels.length;

async function expectPartsToDiffer(page, parts) {
  for (const side of ["left", "right"]) {
    const shades = [];
    for (const part of parts) shades.push(mean(await page.pixels(`.${side} .length .${part}`)));
    shades.sort((a, b) => a - b);
    const isDistinct = shades.slice(1).every((shade, i) => shade - shades[i] > 0.25);
    assert(isDistinct, `the ${side} bar's parts look alike: ${shades}`);
  }
}

const rules = [1, 2, 3, 4, 5, 6, 7, 8, 9].map((number) => `.sign li:nth-child(${number})`);
const buttons = ["Throw", "Shove", "Twist", "Wind up", "Unwind", "Sound"].map(button);

function button(label) {
  return `button[aria-label="${label}"]`;
}

// Which of these look plainly different after an act, and not just by a shade.
async function changedBy(page, selectors, act) {
  const before = [];
  for (const selector of selectors) before.push(await page.pixels(selector));
  await act();
  await page.run(() => Promise.allSettled(document.getAnimations().map((fade) => fade.finished)));
  const changed = [];
  for (const [i, selector] of selectors.entries()) {
    const after = await page.pixels(selector);
    const count = after.filter((pixel, at) => Math.abs(pixel - before[i][at]) > 0.5).length;
    if (count > 100) changed.push(selector);
  }

  return changed;
}

async function hurl(page) {
  await page.click("Hurl");
  await page.until(() => document.querySelector(".sign p").textContent === "3 of 9 broken");
}

// The swing stops for good when its frames do, partway through the stunt.
async function windUpAndPause(page) {
  await page.run(() => {
    const request = window.requestAnimationFrame;
    window.requestAnimationFrame = (draw) => {
      window.isPaused = parseInt(document.querySelector(".twisted dd").textContent) >= 10;
      return window.isPaused ? 0 : request(draw);
    };
  });
  await page.click("Wind up");
  await page.until(() => window.isPaused);
}

for (const theme of ["light", "dark"]) {
  const media = { "forced-colors": "active", "prefers-color-scheme": theme, "prefers-reduced-motion": "reduce" };
  await withPage(media, async (page) => {
    assert.deepEqual(await changedBy(page, rules, () => hurl(page)), [rules[1], rules[2], rules[5]]);
    const lined = await page.run(() =>
      [...document.querySelectorAll(".sign li, .sign li *")]
        .filter((element) => getComputedStyle(element).textDecorationLine === "line-through")
        .map((element) => element.textContent),
    );
    assert.deepEqual(lined, [
      "No going higher than the bar",
      "No slack chains or crashing",
      "No throwing it over the bar",
    ]);
    await expectPartsToDiffer(page, ["hanging", "wrapped"]);

    // Everything else that the page marks with a color.
    assert.deepEqual(await changedBy(page, buttons, () => page.click("Twist")), ["Throw", "Twist"].map(button));
    assert.deepEqual(await changedBy(page, buttons, () => page.click("Sound")), [button("Sound")]);
    assert.deepEqual(await changedBy(page, buttons, () => windUpAndPause(page)), [button("Wind up")]);
    await expectPartsToDiffer(page, ["hanging", "wrapped", "twisted"]);
  });
}
