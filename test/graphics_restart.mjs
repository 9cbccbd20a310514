#!/usr/bin/env node
// A restart of the browser's graphics wipes every canvas, which no page test can bring about.
import assert from "node:assert/strict";
import { samplePose, sampleSkit, until, withBrowser } from "./support/chromium.mjs";

const gpuInSoftware = ["--use-angle=swiftshader", "--ignore-gpu-blocklist"];

// Each canvas on the page, shrunk to 60 pixels across.
const pictures = tab => tab.evaluate(`[...document.querySelectorAll("canvas")].map(canvas => {
  const pen = new OffscreenCanvas(60, 60).getContext("2d", { willReadFrequently: true });
  pen.drawImage(canvas, 0, 0, 60, 60);
  return [...pen.getImageData(0, 0, 60, 60).data];
})`);

// This allows for a blink.
const areAlike = (before, after) =>
  before.filter((value, at) => Math.abs(value - after[at]) > 60).length < 150;

const untilPainted = (tab, count) =>
  until("the pictures", async () => (await pictures(tab)).filter(it => it[3]).length === count);

async function survivesRestart(browser, tab) {
  const [before, line] = [await pictures(tab), await tab.texts("figcaption small")];
  await tab.evaluate(`
    window.restored = 0;
    document.querySelectorAll("canvas").forEach(it => { it.oncontextrestored = () => restored++ })`);
  await browser.send("Browser.crashGpuProcess");
  await until("the graphics", async () => (await tab.evaluate("restored")) === before.length);

  // This goes by the page's own timers and frames, so that a busy machine doesn't count against it.
  await tab.evaluate("new Promise(resolve => setTimeout(resolve, 500))");
  for (let frame = 0; frame < 2; frame++) await tab.evaluate("new Promise(requestAnimationFrame)");

  const after = await pictures(tab);
  before.forEach((it, index) => assert.ok(areAlike(it, after[index]), `picture ${index} differs`));
  assert.deepEqual(await tab.texts("figcaption small"), line);
}

// The liquid is put on its layer in every frame, until the page has come to rest.
async function untilAtRest(tab) {
  await tab.evaluate(`{
    const pen = CanvasRenderingContext2D.prototype, put = pen.putImageData;
    window.idleFrames = 0;
    pen.putImageData = function (...given) { idleFrames = 0; put.apply(this, given) };
    const count = () => { idleFrames++; requestAnimationFrame(count) };
    count();
  }`);
  await until("the liquid to rest", () => tab.evaluate("idleFrames > 10"), 180);
}

// Each case has a browser of its own, since Chromium quits after a few restarts.
async function tryStill(name, flags, code, makeStill) {
  console.log(name);
  await withBrowser(flags, async browser => {
    const tab = await browser.open(code);
    await makeStill(tab);
    await tab.click("Save pose");
    await untilPainted(tab, 1 + (await tab.texts(".album li")).length);
    for (let restart = 0; restart < 2; restart++) await survivesRestart(browser, tab);
  });
}

await tryStill("a held pose", gpuInSoftware, samplePose, async () => {});

await tryStill("a paused skit", gpuInSoftware, sampleSkit, async tab => {
  await tab.click("Pause");
  await tab.click("Save skit");
});

// Canvases are wiped even with no GPU, and the liquid's 20 seconds then pass much sooner.
await tryStill("liquid at rest", [], "", async tab => {
  await tab.click("Deadpan");
  await untilAtRest(tab);
});
