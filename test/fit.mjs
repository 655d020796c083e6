#!/usr/bin/env node
// Everything has to be whole at the usual text size and at Large, from 320 pixels up. A page test
// can't change the browser's text size, so this measures the built site in Chromium.
import { launch } from "./support/chromium.mjs";

// This runs in the page, and lists what's wrong with it.
function findFaults(width, textSize) {
  const faults = [];
  const html = document.documentElement;
  if (getComputedStyle(html).fontSize != `${textSize}px`) faults.push("the text size wasn't set");
  if (html.scrollWidth > Math.min(html.clientWidth, width)) faults.push("the page scrolls sideways");

  const isInside = (part, whole) => part.left >= whole.left - 0.5 && part.right <= whole.right + 0.5
    && part.top >= whole.top - 0.5 && part.bottom <= whole.bottom + 0.5;
  const overlaps = (one, other) => Math.min(one.right, other.right) - Math.max(one.left, other.left) > 0.5
    && Math.min(one.bottom, other.bottom) - Math.max(one.top, other.top) > 0.5;

  // What's only there for a screen reader is clipped away.
  const isSeen = (element) => element.checkVisibility() && !element.closest(".sr-only")
    && getComputedStyle(element).clipPath == "none";

  function wordsIn(card) {
    const words = [];
    const nodes = document.createTreeWalker(card, NodeFilter.SHOW_TEXT);
    for (let node; (node = nodes.nextNode()); ) {
      if (!isSeen(node.parentElement)) continue;
      for (const { 0: name, index } of node.data.matchAll(/\w+/g)) {
        const range = new Range();
        range.setStart(node, index);
        range.setEnd(node, index + name.length);
        if (range.getClientRects().length > 1) faults.push(`"${name}" is broken across lines`);

        // A line's box has some room above and below its letters.
        const { x, y, width, height } = range.getBoundingClientRect();
        words.push({ name, node, box: new DOMRect(x, y + 0.2 * height, width, 0.6 * height) });
      }
    }
    return words;
  }

  for (const card of document.querySelectorAll(".banner")) {
    const shapes = [...card.querySelectorAll("button, img, svg")].filter(isSeen)
      .map((node) => ({ name: node.ariaLabel ?? "a picture", node, box: node.getBoundingClientRect() }));
    const parts = [...wordsIn(card), ...shapes];
    for (const [i, { name, node, box }] of parts.entries()) {
      const holder = node.parentElement.closest("button") ?? card;
      if (!isInside(box, holder.getBoundingClientRect())) faults.push(`"${name}" doesn't fit`);
      for (const other of parts.slice(i + 1)) {
        const isNested = other.node.contains(node) || node.contains(other.node);
        if (!isNested && overlaps(box, other.box)) faults.push(`"${name}" and "${other.name}" overlap`);
      }
    }
  }

  // The drawing is a little smaller than its box, and both have to be big enough.
  for (const crown of document.querySelectorAll(".tally svg, .tally path:first-child")) {
    if (crown.getBoundingClientRect().width < 14) faults.push("the crown is under 14 pixels across");
  }

  return [...new Set(faults)];
}

// Each has a crown on a head count of two digits.
const screens = [
  { address: "/?puzzle=12", sizes: [[1280, 700]] },
  { address: "/?puzzle=14", sizes: [[320, 740]] },
];

async function check(textSize) {
  const browser = await launch(`--blink-settings=defaultFontSize=${textSize}`);
  for (const { address, sizes } of screens) {
    const tab = await browser.newTab();
    await tab.open(address);
    await tab.until(`!!document.querySelector(".tally svg path")`);
    for (const [width, height] of sizes) {
      await tab.send("Emulation.setDeviceMetricsOverride", { width, height, deviceScaleFactor: 1, mobile: false });
      const expression = `(${findFaults})(${width}, ${textSize})`;
      const { result } = await tab.send("Runtime.evaluate", { expression, returnByValue: true });
      for (const fault of result.value) {
        console.log(`${address} with ${textSize}-pixel text, at ${width} by ${height}: ${fault}`);
        process.exitCode = 1;
      }
    }
  }

  browser.close();
}

await Promise.all([check(16), check(20)]);
