#!/usr/bin/env node
// A page test's full storage refuses every write, but a real one takes any that needs no more room.
import assert from "node:assert/strict";
import { samplePose, until, withBrowser } from "./support/chromium.mjs";

const fillStorage = `
  localStorage.filler = "";
  for (let size = 1 << 22; size >= 1; size /= 2) {
    try { localStorage.filler += "x".repeat(size) } catch {}
  }`;

async function saveAs(tab, caption) {
  await tab.send("Page.bringToFront");
  await tab.setCaption(caption);
  await tab.click("Save pose");
}

const showing = (tab, captions) =>
  until(`the album ${captions}`, async () => `${await tab.texts(".album small")}` === captions);

await withBrowser([], async browser => {
  const [first, second] = [await browser.open(samplePose), await browser.open(samplePose)];
  for (const caption of ["a", "b"]) await saveAs(first, caption);
  await first.evaluate(fillStorage);
  await saveAs(first, "refused");

  // The deletion doesn't wait behind the refused pose, so it can't undo the other tab's save later.
  await showing(second, "b,a");
  await first.click("Delete Bereft: b");
  await showing(second, "a");
  assert.equal((await first.texts(".unsaved")).length, 1);
  await saveAs(second, "b");
  await showing(first, "refused,b,a");

  await first.evaluate("delete localStorage.filler");
  await saveAs(first, "again");
  await showing(second, "again,refused,b,a");
  assert.deepEqual(await first.texts(".unsaved"), []);
});
