#!/usr/bin/env node
// A tab that lacks the focus shows a skit's last face, and stores it only once it has the focus. In
// a page test, even a hidden tab has the focus.
import assert from "node:assert/strict";
import { sampleEntry, sampleSkit, samplePose, until, withBrowser } from "./support/chromium.mjs";

const stored = tab => tab.evaluate("JSON.parse(localStorage.poses).codes");

await withBrowser([], async browser => {
  const tab = await browser.open(samplePose);

  // The tab in front is on no page of ours, so that it can't store the face itself.
  await browser.send("Target.createTarget", { url: "about:blank" });
  await until("the focus to go", async () => !(await tab.evaluate("document.hasFocus()")));
  await tab.evaluate(`localStorage.poses = JSON.stringify({ codes: ["${sampleSkit}"] })`);
  await tab.send("Page.reload");

  const pictures = () => tab.texts(".album canvas:not(.undeveloped)").catch(() => []);
  await until("the picture", async () => (await pictures()).length === 1, 120);
  await tab.evaluate("new Promise(resolve => setTimeout(resolve, 500))");
  assert.equal(await tab.evaluate("document.hasFocus()"), false);
  assert.deepEqual(await stored(tab), [sampleSkit]);

  await tab.send("Page.bringToFront");
  await until("the face to be stored", async () => (await stored(tab))[0] !== sampleSkit);
  assert.deepEqual(await stored(tab), [sampleEntry]);
});
