#!/usr/bin/env node
// Pencil, Inflate and the zoom buttons each show whole, and none overlaps another.
import assert from "node:assert/strict";
import { withTab } from "./chromium.mjs";

// This runs in the page.
function faults() {
  const name = element => element.ariaLabel ?? element.textContent;
  const buttons = [...document.querySelectorAll(".stage button")];
  const page = document.querySelector("main").getBoundingClientRect();
  const found = buttons.length === 5 ? [] : [`there are ${buttons.length} buttons`];
  for (const [index, button] of buttons.entries()) {
    const box = button.getBoundingClientRect();
    if (box.left < 0 || box.right > page.right || box.top < page.top || box.bottom > page.bottom) {
      found.push(`${name(button)} is cut off`);
    }

    for (const other of buttons.slice(index + 1)) {
      const { left, right, top, bottom } = other.getBoundingClientRect();
      if (left < box.right && box.left < right && top < box.bottom && box.top < bottom) {
        found.push(`${name(button)} overlaps ${name(other)}`);
      }
    }
  }

  return found;
}

await withTab(async tab => {
  await tab.openNet("Crossroads", { font: 24 });
  await tab.resize(1280, 650);
  await tab.click("#pencil-case button");
  await tab.place(44, "the net, 21 and 29");
  assert.deepEqual(await tab.run(faults), []);
});
