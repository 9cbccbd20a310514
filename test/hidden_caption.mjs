#!/usr/bin/env node
// The Caption box holds its words even while a skit plays, so this looks at whether they show.
import assert from "node:assert/strict";
import { sampleSkit, withBrowser } from "./support/chromium.mjs";

const box = `document.querySelector("[aria-label=Caption]")`;

async function pixelsWith(tab, caption, button) {
  await tab.setCaption(caption);
  await tab.evaluate(`${box}.blur()`);
  await tab.click(button);
  const { x, y, width, height } = await tab.evaluate(`${box}.getBoundingClientRect().toJSON()`);
  const clip = { x, y, width, height, scale: 1 };
  return (await tab.send("Page.captureScreenshot", { clip })).data;
}

// Otherwise a rounded corner's pixels depend on how much of the box was last redrawn.
await withBrowser(["--disable-partial-raster"], async browser => {
  const tab = await browser.open(sampleSkit);

  // The skit mustn't end between two looks, nor the box be caught as it fades.
  await tab.evaluate(`
    requestAnimationFrame = () => 0;
    ${box}.style.transition = "none"`);
  const showsWords = async button =>
    (await pixelsWith(tab, "Mine. ☕", button)) !== (await pixelsWith(tab, "Not yours", button));

  assert.equal(await showsWords("Pause"), true);
  assert.equal(await showsWords("Play"), false);
});
