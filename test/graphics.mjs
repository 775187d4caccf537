#!/usr/bin/env node
// Restarts the browser's graphics process, which wipes every canvas and resets its pen.
import assert from "node:assert/strict";
import { setTimeout as sleep } from "node:timers/promises";
import { becomesTrue, withTab } from "./chromium.mjs";

// These put the canvases on a GPU that's drawn in software, and keep them there after any crash.
const flags = [
  "--enable-gpu", "--ignore-gpu-blocklist", "--use-gl=angle", "--use-angle=swiftshader",
  "--enable-unsafe-swiftshader", "--enable-gpu-rasterization", "--disable-gpu-process-crash-limit",
  // Its multisampling rounds some edges a level differently after a crash, so this turns that off.
  "--msaa_is_slow",
];

// Returns once the browser has wiped the page's canvas, and given it back.
async function restartGraphics(tab) {
  await tab.run(() => {
    window.wasWiped = false;
    document.querySelector("canvas").addEventListener("contextrestored", () => (window.wasWiped = true));
  });
  await tab.sendToBrowser("Browser.crashGpuProcess");
  assert.ok(await becomesTrue(30, () => tab.run(() => window.wasWiped)), "the canvas wasn't wiped");
}

async function expectPicture(tab, picture, when) {
  assert.ok(await becomesTrue(10, async () => (await tab.picture()) === picture), `the picture isn't back ${when}`);
}

// The page tells the time by its frames, so this lets a film or a melt be held at one picture.
function takeOverTheClock() {
  const request = requestAnimationFrame;
  window.clock = 0;
  window.requestAnimationFrame = (callback) => request(() => callback(window.clock));
}

async function runFor(tab, quarterSeconds) {
  for (let i = 0; i < quarterSeconds; i++) {
    await tab.run(() => (window.clock += 250));
    await tab.settle();
  }
}

async function pressAll(tab, labels) {
  for (const label of labels) {
    // The page ignores a quick second press in the same place.
    await sleep(600);
    await tab.press(label);
  }
}

// Between them, these show all that the page paints.
const stages = {
  "during the search": async () => {},
  "midway through the melt": async (tab) => {
    await pressAll(tab, ["Set 13", "Melt the frames"]);
    await runFor(tab, 4);
  },
  "after the melt": (tab) => runFor(tab, 8),
  "with frames and chalk": (tab) => pressAll(tab, ["Put the frames back", "Chalk the lines"]),
  "as the film plays on": (tab) => runFor(tab, 2),
  "on the next job": (tab) => pressAll(tab, ["Next job"]),
};

// Goes through the stages with the film playing, and calls `look` at each.
async function tour(tab, look) {
  await tab.open("/?seed=9");
  for (const [stage, reach] of Object.entries(stages)) {
    await reach(tab);
    // The marks on the picture are animated.
    await tab.run(() => document.getAnimations().forEach((it) => it.finish()));
    await look(stage);
  }
}

await withTab(flags, async (tab) => {
  await tab.resize(1440, 800, 2);
  await tab.open("/?seed=9");
  const [picture, saved] = [await tab.picture(), await tab.saved()];
  await restartGraphics(tab);
  await expectPicture(tab, picture, "during the search");
  assert.equal(await tab.saved(), saved);
  await tab.press("Set 13");
  assert.deepEqual(await tab.texts(".bench h2"), ["Well spotted!"]);

  // A visit with a restart at every stage looks just like one with none.
  await tab.resize(390, 844, 3);
  await tab.setReducedMotion(false);
  await tab.send("Page.enable");
  await tab.send("Page.addScriptToEvaluateOnNewDocument", { source: `(${takeOverTheClock})()` });
  const undisturbed = {};
  await tour(tab, async (stage) => (undisturbed[stage] = [await tab.picture(), await tab.saved()]));
  assert.equal(new Set(Object.values(undisturbed).map(([picture]) => picture)).size, 6);
  await tour(tab, async (stage) => {
    const [picture, saved] = undisturbed[stage];
    await expectPicture(tab, picture, `${stage}, before that stage's restart`);
    await restartGraphics(tab);
    await expectPicture(tab, picture, stage);
    assert.equal(await tab.saved(), saved);
  });
});
