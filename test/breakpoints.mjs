#!/usr/bin/env node
// The media queries in the style sheets and the code use just the widths that style.css lists.
import assert from "node:assert/strict";
import { readdirSync, readFileSync } from "node:fs";

const site = new URL("../site/", import.meta.url);
const find = (pattern, file) => [...readFileSync(new URL(file, site), "utf8").matchAll(pattern)].map((it) => it[1]);

const listed = find(/^ +([\d.]+em) /gm, "style.css");
const sources = readdirSync(new URL("src", site), { recursive: true }).filter((it) => /\.(css|stet)$/.test(it));
const used = new Set();
for (const file of ["style.css", ...sources.map((it) => `src/${it}`)]) {
  for (const width of find(/\((?:(?:min|max)-width:|width [<>]=?) *([^)]+)\)/g, file)) {
    assert.ok(listed.includes(width), `${file} has a breakpoint at ${width}, which style.css doesn't list`);
    used.add(width);
  }
}

assert.deepEqual(used, new Set(listed));
