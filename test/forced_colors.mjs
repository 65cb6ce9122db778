#!/usr/bin/env node
// With forced colors, the browser paints no backgrounds. This looks at what's left of the page.
import assert from "node:assert/strict";
import { withPage } from "./support/chromium.mjs";

const mean = (pixels) => pixels.reduce((sum, pixel) => sum + pixel) / pixels.length;

async function expectPartsToDiffer(page, parts) {
  for (const side of ["left", "right"]) {
    const shades = [];
    for (const part of parts) shades.push(mean(await page.pixels(`.${side} .length .${part}`)));
    shades.sort((a, b) => a - b);
    const isDistinct = shades.slice(1).every((shade, i) => shade - shades[i] > 0.25);
    assert(isDistinct, `the ${side} bar's parts look alike: ${shades}`);
  }
}

for (const theme of ["light", "dark"]) {
  const media = { "forced-colors": "active", "prefers-color-scheme": theme, "prefers-reduced-motion": "reduce" };
  await withPage(media, async (page) => {
    await page.click("Hurl");
    await page.until(() => document.querySelector(".sign p").textContent === "3 of 9 broken");
    const lined = await page.run(() =>
      [...document.querySelectorAll(".sign li, .sign li *")]
        .filter((element) => getComputedStyle(element).textDecorationLine === "line-through")
        .map((element) => element.textContent),
    );
    assert.deepEqual(lined, [
      "No going higher than the bar",
      "No slack chains or crashing",
      "No throwing it over the bar",
    ]);
    await expectPartsToDiffer(page, ["hanging", "wrapped"]);
  });
}
