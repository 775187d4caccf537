#!/usr/bin/env node
// Restarts the browser's graphics process, which wipes every canvas and resets its pen.
import assert from "node:assert/strict";
import { becomesTrue, withTab } from "./chromium.mjs";

// These put the canvases on a GPU that's drawn in software, and keep them there after any crash.
const flags = [
  "--enable-gpu", "--ignore-gpu-blocklist", "--use-gl=angle", "--use-angle=swiftshader",
  "--enable-unsafe-swiftshader", "--enable-gpu-rasterization", "--disable-gpu-process-crash-limit",
];

// Returns once the page's canvas has been wiped.
async function restartGraphics(tab) {
  await tab.run(() => {
    window.wasWiped = false;
    document.querySelector("canvas").addEventListener("contextlost", () => (window.wasWiped = true));
  });
  await tab.sendToBrowser("Browser.crashGpuProcess");
  assert.ok(await becomesTrue(30, () => tab.run(() => window.wasWiped)), "the canvas wasn't wiped");
}

async function expectPicture(tab, picture, when) {
  assert.ok(await becomesTrue(10, async () => (await tab.picture()) === picture), `the picture isn't back ${when}`);
}

await withTab(flags, async (tab) => {
  await tab.resize(1440, 800, 2);
  await tab.open("/?seed=9");
  const [picture, saved] = [await tab.picture(), await tab.saved()];
  await restartGraphics(tab);
  await expectPicture(tab, picture, "during the search");
  assert.equal(await tab.saved(), saved);
  await tab.press("Set 13");
  assert.deepEqual(await tab.texts(".bench h2"), ["Well spotted!"]);
});
