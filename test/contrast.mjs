#!/usr/bin/env node
// The words on every button have a contrast of at least 4.5 to 1, in light mode and dark, and under
// the pointer too.
import assert from "node:assert/strict";
import { withTab } from "./chromium.mjs";

// These three run in the page.
function fillStorage() {
  for (let size = 1 << 23; size >= 1; size >>= 1) {
    try {
      localStorage.filler = (localStorage.filler ?? "") + "x".repeat(size);
    } catch {
      // That much didn't fit, but half of it may.
    }
  }
}

// Scrolls to one of the buttons, and gives its words, their color, and where they are.
function wordsOf(selector, index) {
  const button = document.querySelectorAll(selector)[index];
  button.scrollIntoView({ block: "center" });
  const text = document.createTreeWalker(button, NodeFilter.SHOW_TEXT, node =>
    node.data.trim() && !node.parentElement.closest("svg") && node.parentElement.checkVisibility()
      ? NodeFilter.FILTER_ACCEPT
      : NodeFilter.FILTER_SKIP,
  ).nextNode();
  if (!text) return null;
  const range = new Range();
  range.selectNode(text);
  const { x, y, width, height } = range.getBoundingClientRect();
  const { color } = getComputedStyle(text.parentElement);
  return { label: text.data, color, x, y, width, height };
}

// What's behind the words is taken to be the commonest color in their part of the picture.
async function contrastOf({ color, x, y, width, height }, png) {
  const bytes = Uint8Array.from(atob(png), char => char.charCodeAt(0));
  const canvas = new OffscreenCanvas(width, height).getContext("2d");
  canvas.drawImage(await createImageBitmap(new Blob([bytes])), -Math.round(x), -Math.round(y));
  const pixels = new Uint32Array(canvas.getImageData(0, 0, width, height).data.buffer);
  const groups = [...Map.groupBy(pixels, pixel => pixel).values()];
  const [behind] = groups.sort((a, b) => b.length - a.length)[0];
  canvas.fillStyle = color;
  canvas.fillRect(0, 0, 1, 1);

  const luminance = bytes => {
    const [r, g, b] = [...bytes]
      .map(byte => byte / 255)
      .map(value => (value <= 0.04045 ? value / 12.92 : ((value + 0.055) / 1.055) ** 2.4));
    return 0.2126 * r + 0.7152 * g + 0.0722 * b;
  };
  const front = luminance(canvas.getImageData(0, 0, 1, 1).data);
  const back = luminance(new Uint8Array(Uint32Array.of(behind).buffer));
  return (Math.max(front, back) + 0.05) / (Math.min(front, back) + 0.05);
}

const found = [];

// Returns the labels that it has checked.
async function check(tab, scheme, selector) {
  await tab.waitFor(selector);
  const labels = [];
  const count = await tab.run(selector => document.querySelectorAll(selector).length, selector);
  for (let index = 0; index < count; index++) {
    const place = await tab.run(wordsOf, selector, index);
    if (!place) continue;
    labels.push(place.label);
    const middle = { x: place.x + place.width / 2, y: place.y + place.height / 2 };
    for (const [state, point] of [["at rest", { x: 0, y: 0 }], ["under the pointer", middle]]) {
      await tab.send("Input.dispatchMouseEvent", { type: "mouseMoved", ...point });
      const { data } = await tab.send("Page.captureScreenshot");
      const contrast = await tab.run(contrastOf, await tab.run(wordsOf, selector, index), data);
      if (contrast >= 4.5) continue;
      found.push(`In ${scheme} mode, ${place.label} has ${contrast.toFixed(1)} to 1 ${state}.`);
    }
  }

  return labels;
}

await withTab(async tab => {
  for (const scheme of ["light", "dark"]) {
    await tab.openNet("High Noon", { scheme });
    await tab.resize(360, 640);
    await tab.run(fillStorage);
    await tab.place(24, "the net, 12 and 17");
    assert.deepEqual(await check(tab, scheme, "#notices button"), ["Dismiss"]);

    // Each screen names one of its buttons, to show that it was reached.
    const checkScreen = async (selector, label) =>
      assert.ok((await check(tab, scheme, `${selector} button:enabled`)).includes(label), label);

    await tab.openNet("Dewfall", { scheme });
    await tab.resize(1200, 600);
    await tab.place(7, "the net, 3 and 6");
    await checkScreen("body", "Take back 7");
    await tab.click("#pencil-case button");
    await tab.click("#hand button:enabled");
    await tab.click(".gap");
    await checkScreen("body", "Inflate");

    for (const [opener, label] of [
      ["Your sky", "12. High Noon"],
      ["How to play", "Back to the net"],
      ["Start over", "Empty the net"],
    ]) {
      await tab.click(`[aria-label='${opener}']`);
      await checkScreen("dialog[open]", label);
      await tab.run(() => document.querySelector("dialog[open]").requestClose());
    }

    await tab.openNet("First Light", { scheme });
    for (let moves = 0; moves < 5; moves++) {
      await tab.click(".controls button:nth-child(2)");
      await tab.click(".hinted");
    }

    await checkScreen(".choices", "Next net");
  }
});

assert.equal(found.length, 0, found.join("\n"));
