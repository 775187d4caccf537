#!/usr/bin/env node
// Looks at each of the page's screens in windows of many sizes, from 320 by 180 up.
import assert from "node:assert/strict";
import { setTimeout as sleep } from "node:timers/promises";
import { withTab } from "./chromium.mjs";

// Runs in the page, and says what's wrong with its layout.
function findFlaws() {
  const flaws = [];
  const [page, dialog] = [document.documentElement, document.querySelector("dialog[open]")];
  const all = (selector) => [...(dialog ?? document).querySelectorAll(selector)];
  const name = (it) => `"${it.ariaLabel ?? (it.textContent.trim().slice(0, 24) || it.localName)}"`;

  const picture = document.querySelector("canvas").getBoundingClientRect();
  const least = Math.max(200, Math.min(innerWidth, innerHeight * 1.2) / 2);
  if (picture.width < least) flaws.push(`the picture is ${picture.width} px wide, and not ${least}`);

  for (const it of [page, ...document.querySelectorAll("dialog, dialog *, main *")]) {
    const canScroll = it === page || /auto|scroll/.test(getComputedStyle(it).overflowX);
    if (canScroll && it.scrollWidth > it.clientWidth) flaws.push(`${name(it)} scrolls sideways`);
  }

  for (const control of all("button, input, select, [role=slider]")) {
    control.scrollIntoView({ block: "center" });
    const [box] = control.getClientRects();
    const hit = document.elementFromPoint(box.x + box.width / 2, box.y + box.height / 2);
    if (!control.contains(hit)) flaws.push(`${name(control)} can't be pressed`);
  }

  return flaws;
}

// The corners of the range, and sizes that are scattered evenly over it, the small ones thickest.
function windows(narrowest) {
  const scatter = (least, most, turns) => Math.round(least * (most / least) ** (turns % 1));
  return [
    [narrowest, 180], [narrowest, 1400], [2560, 180], [2560, 1400],
    ...Array.from({ length: 60 }, (_, i) => [scatter(narrowest, 1400, i * 0.7549), scatter(180, 1100, i * 0.5698)]),
  ];
}

const jobs = Array.from({ length: 11 }, (_, i) => ({
  kind: ["timing", "position", "scale", "tilt"][i % 4], size: i < 4 ? 40 : 2, was_noticed: i < 8, was_seamless: true,
}));

// Each logbook, and the presses that lead from one screen to the next.
const tours = [
  [[], [[], ["Show me which", "Hint"], ["Practice"], ["Chalk the lines"], ["Melt the frames"]]],
  [jobs, [["Start over"], ["Cancel", "Show me which", "Melt the frames", "Chalk the lines"], ["Close the shop"]]],
];

const flaws = [];

await withTab([], async (tab) => {
  for (const [logbook, screens] of tours) {
    await tab.open("/?seed=9", logbook);
    for (const presses of screens) {
      await tab.resize(1280, 1000);
      for (const label of presses) {
        // The page ignores a quick second press in the same place.
        await sleep(600);
        await tab.press(label);
      }

      for (const [width, height] of windows(320)) {
        await tab.resize(width, height);
        const where = `at ${width} by ${height}, after ${presses.at(-1) ?? "opening"}`;
        flaws.push(...(await tab.run(findFlaws)).map((flaw) => `${where}: ${flaw}`));
      }
    }
  }
});

assert.ok(flaws.length === 0, `${flaws.length} flaws:\n${flaws.join("\n")}`);
