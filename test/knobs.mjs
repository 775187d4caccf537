#!/usr/bin/env node
// Presses each knob's buttons, on a phone whose text is large.
import assert from "node:assert/strict";
import { withTab } from "./chromium.mjs";

const knobs = ["Horizontal", "Vertical", "Zoom", "Tilt", "Timing"];

await withTab(["--hide-scrollbars"], async (tab) => {
  await tab.setDefaultFont(24);
  for (const [width, height] of [[360, 740], [390, 844]]) {
    await tab.resize(width, height);
    await tab.open("/?seed=9");
    assert.equal(await tab.run(() => getComputedStyle(document.documentElement).fontSize), "24px");
    await tab.press("Set 13");
    for (const knob of knobs) {
      for (const [way, reading] of [["up", "+1"], ["down", "0"]]) {
        await tab.press(`Turn ${knob} ${way}`);
        assert.deepEqual(await tab.texts(".dial text"), knobs.map((it) => (it === knob ? reading : "0")));
      }
    }

    assert.equal(await tab.run(() => document.documentElement.scrollWidth), width);
  }
});
