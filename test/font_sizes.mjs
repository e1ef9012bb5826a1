#!/usr/bin/env node
// Nothing is covered when the browser's default font is larger, which a page test can't set.
import assert from "node:assert/strict";
import { setTimeout as sleep } from "node:timers/promises";
import { withTab } from "./chromium.mjs";

// This runs in the page, and says what's wrong with its layout.
function findFaults() {
  const box = (element) => element.getBoundingClientRect();
  const overlap = (a, b) => a.left < b.right && b.left < a.right && a.top < b.bottom && b.top < a.bottom;
  const faults = [];
  const all = (selector) => [...document.querySelectorAll(selector)];
  for (const monkey of all(".member")) {
    const name = monkey.querySelector(".name");
    for (const cover of all(".prompt, .outcome")) {
      if (overlap(box(cover), box(monkey)) || overlap(box(cover), box(name))) {
        faults.push(`the ${cover.classList[0]} covers ${monkey.ariaLabel}`);
      }
    }

    // A band's badge touches the top of its name's border, above the letters.
    const { left, right, top, bottom, height } = box(name);
    const letters = { left, right, top: top + height / 4, bottom };
    for (const label of all(".speech, .band, .inscription")) {
      if (overlap(box(label), letters)) faults.push(`the ${label.classList[0]} covers ${monkey.ariaLabel}'s name`);
    }

    const others = all(".member .skin, .member .name").filter((it) => !monkey.contains(it));
    if (others.some((it) => overlap(box(it), box(name)))) {
      faults.push(`${monkey.ariaLabel}'s name lies over another's face or name`);
    }
  }

  // The page may scroll down, but what's beyond its sides is cut off.
  for (const part of all("button, .name, .prompt, .outcome, .ledger")) {
    if (box(part).left < 0 || box(part).right > innerWidth) faults.push(`"${part.textContent}" is cut off`);
  }

  return faults;
}

async function check(tab, scene, [fontSize, width, height]) {
  await tab.setWindow(fontSize, width, height);
  for (const fault of await tab.run(findFaults)) {
    console.error(`${scene}, with a font of ${fontSize} at ${width} by ${height}: ${fault}`);
    process.exitCode = 1;
  }

  // The prompt's words are never smaller than 0.85 of the browser's own.
  const words = await tab.run(() => parseFloat(getComputedStyle(document.querySelector(".report")).fontSize));
  assert.ok(words > 0.849 * fontSize, `the prompt's words are ${words} pixels with a font of ${fontSize}`);
}

const [judge, king, riddles] = [1, 2, 3].map((place) => `.roles button:nth-child(${place})`);

async function openGame(tab, part, number) {
  await tab.click(part);
  await tab.click(`[role=tab]:nth-child(${number})`);
}

async function checkLargeFontsInTwoRiddles(tab) {
  for (const setting of [[20, 901, 600], [24, 1024, 700], [24, 1280, 720]]) {
    await tab.setWindow(...setting);
    await tab.open();
    await openGame(tab, riddles, 12);
    await check(tab, "riddle 12", setting);
    await openGame(tab, riddles, 5);
    await tab.type("ad");
    while ((await tab.texts(".speech")).length > 0) await sleep(100);
    await tab.type("aw");
    assert.deepEqual(await tab.texts(".outcome h2"), ["Solved in 1 hearing"]);
    await check(tab, "riddle 5's card", setting);
  }
}

// A layout has the least room just above a breakpoint, and those move with the font. At the usual
// font, 640 and 900 are the 40em and 56.25em that style.css lists.
function settingsFor(fontSize) {
  const widths = [360, 901, 1280, ...[640, 900].map((it) => Math.floor((it * fontSize) / 16) + 1)];
  return [...new Set(widths)].map((width) => [fontSize, width, width === 1280 ? 720 : 600]);
}

let scenesChecked = 0;

// Each scene has the largest font, and takes its turn at one of the others.
async function checkEverywhere(tab, scene) {
  for (const setting of [24, 16 + (scenesChecked++ % 8)].flatMap(settingsFor)) await check(tab, scene, setting);
}

const isSolved = async (tab) => (await tab.texts(".outcome")).length > 0;

async function followAdvice(tab) {
  while (true) {
    await tab.click("[aria-label='Ask the Old Gibbon']");
    if (await isSolved(tab)) return;
    const advised = await tab.texts(".advised .name");
    const isWitness = (await tab.texts(".advised[aria-pressed=true]")).length > 0;
    await tab.type(isWitness ? "w" : advised.map((name) => name[0].toLowerCase()).join(""));
    if (await isSolved(tab)) return;
  }
}

async function checkEveryGame(tab) {
  await tab.open();
  for (let trial = 1; trial <= 7; trial++) {
    await openGame(tab, judge, trial);
    await tab.click("[aria-label='Ask the Old Gibbon']");
    await checkEverywhere(tab, `trial ${trial}'s advice`);
    if (trial === 7) {
      await tab.type("abcdefghijklmnko");
      await checkEverywhere(tab, "a hearing among the bands of trial 7");
    }

    await followAdvice(tab);
    await checkEverywhere(tab, `trial ${trial}'s card`);

    await openGame(tab, king, trial);
    await checkEverywhere(tab, `the King's trial ${trial}`);
    while (!(await isSolved(tab))) {
      await tab.click(".replies [aria-disabled=false]");
      await tab.type("a");
    }

    await checkEverywhere(tab, `the King's card for trial ${trial}`);
  }

  for (let riddle = 1; riddle <= 14; riddle++) {
    await openGame(tab, riddles, riddle);

    // These waste the incense, which gives the card its extra lines.
    await tab.type("adbeacbd");
    await followAdvice(tab);
    await checkEverywhere(tab, `riddle ${riddle}'s card`);
  }
}

await withTab(async (tab) => {
  await checkLargeFontsInTwoRiddles(tab);
  await checkEveryGame(tab);
});
