#!/usr/bin/env node
// Nothing is covered when the browser's default font is larger, which a page test can't set.
import assert from "node:assert/strict";
import { setTimeout as sleep } from "node:timers/promises";
import { withTab } from "./chromium.mjs";

// This runs in the page, and says what's wrong with its layout.
function findFaults() {
  const box = (element) => element.getBoundingClientRect();
  const overlap = (a, b) => a.left < b.right && b.left < a.right && a.top < b.bottom && b.top < a.bottom;
  const faults = [];
  for (const monkey of document.querySelectorAll(".member")) {
    for (const cover of document.querySelectorAll(".prompt, .outcome")) {
      if ([monkey, monkey.querySelector(".name")].some((it) => overlap(box(it), box(cover)))) {
        faults.push(`the ${cover.classList[0]} covers ${monkey.ariaLabel}`);
      }
    }
  }

  return faults;
}

async function check(tab, scene, [fontSize, width, height]) {
  await tab.setWindow(fontSize, width, height);
  for (const fault of await tab.run(findFaults)) {
    console.error(`${scene}, with a font of ${fontSize} at ${width} by ${height}: ${fault}`);
    process.exitCode = 1;
  }

  // The prompt's words are never smaller than 0.85 of the browser's own.
  const words = await tab.run(() => parseFloat(getComputedStyle(document.querySelector(".report")).fontSize));
  assert.ok(words > 0.849 * fontSize, `the prompt's words are ${words} pixels with a font of ${fontSize}`);
}

const [judge, king, riddles] = [1, 2, 3].map((place) => `.roles button:nth-child(${place})`);

async function openGame(tab, part, number) {
  await tab.click(part);
  await tab.click(`[role=tab]:nth-child(${number})`);
}

await withTab(async (tab) => {
  for (const setting of [[20, 901, 600], [24, 1024, 700], [24, 1280, 720]]) {
    await tab.setWindow(...setting);
    await tab.open();
    await openGame(tab, riddles, 12);
    await check(tab, "riddle 12", setting);
    await openGame(tab, riddles, 5);
    await tab.type("ad");
    while ((await tab.texts(".speech")).length > 0) await sleep(100);
    await tab.type("aw");
    assert.deepEqual(await tab.texts(".outcome h2"), ["Solved in 1 hearing"]);
    await check(tab, "riddle 5's card", setting);
  }
});
