#!/usr/bin/env node
// Pencil, Inflate and the zoom buttons each show whole, and none overlaps another.
import assert from "node:assert/strict";
import { withTab } from "./chromium.mjs";

// This runs in the page.
function faults() {
  const name = button => button.ariaLabel ?? button.textContent;
  const buttons = [...document.querySelectorAll(".stage button")];
  const found = buttons.length === 5 ? [] : [`there are ${buttons.length} buttons`];
  for (const [index, button] of buttons.entries()) {
    button.scrollIntoView({ block: "nearest" });
    const { left, right, top, bottom } = button.getBoundingClientRect();
    const [x, y] = [(left + right) / 2, (top + bottom) / 2];
    const edges = [[left + 1, y], [right - 1, y], [x, top + 1], [x, bottom - 1]];
    if (!edges.every(point => button.contains(document.elementFromPoint(...point)))) {
      found.push(`${name(button)} doesn't show whole`);
    }

    for (const other of buttons.slice(index + 1)) {
      const box = other.getBoundingClientRect();
      if (left < box.right && box.left < right && top < box.bottom && box.top < bottom) {
        found.push(`${name(button)} overlaps ${name(other)}`);
      }
    }
  }

  return found;
}

function range(from, to, step) {
  return Array.from({ length: (to - from) / step + 1 }, (_, index) => from + index * step);
}

const found = [];

// The notebook's height depends on what it shows, so this looks before a sketch and after.
async function check(tab, font, widths, heights) {
  await tab.openNet("Crossroads", { font });
  await tab.click("#pencil-case button");
  for (const hasSketch of [false, true]) {
    if (hasSketch) await tab.place(44, "the net, 21 and 29");
    for (const width of widths) {
      for (const height of heights) {
        await tab.resize(width, height);
        for (const fault of await tab.run(faults)) {
          found.push(`At ${width} by ${height}, with a font of ${font}, ${fault}.`);
        }
      }
    }
  }
}

await withTab(async tab => {
  for (const font of range(16, 24, 1)) {
    await check(tab, font, [...range(1280, 1440, 40), 1920], [650, 1500]);
  }

  // The layout changes just below 568, 601 and 1181 across, and 561 and 741 down.
  const widths = [...range(320, 720, 16), 567, 568, 600, 601, 1180, 1181];
  await check(tab, 16, widths, [256, 400, 560, 561, 741]);
});

assert.equal(found.length, 0, [...new Set(found)].join("\n"));
