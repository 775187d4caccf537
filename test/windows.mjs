#!/usr/bin/env node
// Looks at each of the page's screens in windows of many sizes, with text of three sizes.
import assert from "node:assert/strict";
import { setTimeout as sleep } from "node:timers/promises";
import { withTab } from "./chromium.mjs";

// Runs in the page, and says what's wrong with its layout.
function findFlaws() {
  const flaws = [];
  const [page, dialog] = [document.documentElement, document.querySelector("dialog[open]")];
  const all = (selector) => [...(dialog ?? document).querySelectorAll(selector)];
  const name = (it) => `"${it.ariaLabel ?? (it.textContent.trim().slice(0, 24) || it.localName)}"`;

  const picture = document.querySelector("canvas").getBoundingClientRect();
  const least = Math.max(200, Math.min(innerWidth, innerHeight * 1.2) / 2);
  if (picture.width < least) flaws.push(`the picture is ${picture.width} px wide, and not ${least}`);

  for (const it of [page, ...document.querySelectorAll("dialog, dialog *, main *")]) {
    const canScroll = it === page || /auto|scroll/.test(getComputedStyle(it).overflowX);
    if (canScroll && it.scrollWidth > it.clientWidth) flaws.push(`${name(it)} scrolls sideways`);
  }

  // The words and the controls each have a place of their own. What's on the picture is left out,
  // and so is the certificate's last button, which the rest scrolls under.
  scrollTo(0, 0);
  const parts = [];
  for (const it of all("main *, dialog *")) {
    if (it.closest(".shop-window, svg, select *, .sr-only, .certificate > .primary")) continue;
    if (!dialog && it.closest("dialog")) continue;
    if (it.matches("button:not(.link), input, select, [role=slider], .lamps i")) {
      parts.push({ it, box: it.getBoundingClientRect() });
    }

    for (const text of [...it.childNodes].filter((node) => node.nodeType === Node.TEXT_NODE)) {
      const words = new Range();
      words.selectNode(text);
      for (const { x, y, width, height } of words.getClientRects()) {
        // A line's box is taller than its letters.
        const box = new DOMRect(x, y + height / 4, width, height / 2);
        const room = it.closest("button:not(.link), .knob, th, td, section, dialog, main").getBoundingClientRect();
        if (box.left < room.left - 0.5 || box.right > room.right + 0.5) flaws.push(`${name(it)} spills out`);
        parts.push({ it, box });
      }
    }
  }

  for (const [i, a] of parts.entries()) {
    for (const b of parts.slice(0, i)) {
      const across = Math.min(a.box.right, b.box.right) - Math.max(a.box.left, b.box.left);
      const down = Math.min(a.box.bottom, b.box.bottom) - Math.max(a.box.top, b.box.top);
      if (across > 0.5 && down > 0.5 && !b.it.contains(a.it)) flaws.push(`${name(a.it)} overlaps ${name(b.it)}`);
    }
  }

  for (const control of all("button, input, select, [role=slider]")) {
    control.scrollIntoView({ block: "center" });
    const [box] = control.getClientRects();
    const hit = document.elementFromPoint(box.x + box.width / 2, box.y + box.height / 2);
    if (!control.contains(hit)) flaws.push(`${name(control)} can't be pressed`);
  }

  return flaws;
}

// The corners of the range, two phones, and sizes that are scattered evenly over it, the small ones thickest.
function windows(narrowest) {
  const scatter = (least, most, turns) => Math.round(least * (most / least) ** (turns % 1));
  return [
    [narrowest, 1400], [2560, 180], [2560, 1400], [360, 740], [390, 844],
    ...Array.from({ length: 60 }, (_, i) => [scatter(narrowest, 1400, i * 0.7549), scatter(180, 1100, i * 0.5698)]),
  ];
}

const jobs = Array.from({ length: 11 }, (_, i) => ({
  kind: ["timing", "position", "scale", "tilt"][i % 4], size: i < 4 ? 40 : 2, was_noticed: i < 8, was_seamless: true,
}));

// Each logbook, and the presses that lead from one screen to the next.
const tours = [
  [[], [[], ["Show me which", "Hint"], ["Practice"], ["Chalk the lines"], ["Melt the frames"]]],
  [jobs, [["Start over"], ["Cancel", "Show me which", "Melt the frames", "Chalk the lines"], ["Close the shop"]]],
];

const flaws = [];

async function lookAtEveryScreen(tab, font, narrowest, hasTouch) {
  await tab.setDefaultFont(font);
  await tab.send("Emulation.setTouchEmulationEnabled", { enabled: hasTouch });
  for (const [logbook, screens] of tours) {
    await tab.open("/?seed=9", logbook);
    for (const presses of screens) {
      await tab.resize(1280, 1000);
      for (const label of presses) {
        // The page ignores a quick second press in the same place.
        await sleep(600);
        await tab.press(label);
      }

      for (const [width, height] of windows(narrowest)) {
        await tab.resize(width, height);
        const where = `at ${width} by ${height} with a ${font} px font${hasTouch ? " and touch" : ""}, after ${presses.at(-1) ?? "opening"}`;
        flaws.push(...(await tab.run(findFlaws)).map((flaw) => `${where}: ${flaw}`));
      }
    }
  }
}

// The default font, the narrowest window, and whether there's a touch screen, whose controls are larger.
const devices = [[16, 320, false], [16, 320, true], [20, 360, false], [24, 360, false], [24, 360, true]];
await Promise.all(devices.map((device) => withTab([], (tab) => lookAtEveryScreen(tab, ...device))));

assert.ok(flaws.length === 0, `${flaws.length} flaws:\n${flaws.join("\n")}`);
