#!/usr/bin/env node
// Everything has to be whole at the usual text size and at Large, from 320 pixels up. A page test
// can't change the browser's text size, so this measures the built site in Chromium. It holds every
// screen below to the same general checks. A case about one thing goes in site/src/fit.tests.
import { launch } from "./support/chromium.mjs";

// This runs in the page, and lists what's wrong with it.
function findFaults(width, textSize) {
  const faults = [];
  const html = document.documentElement;
  if (getComputedStyle(html).fontSize != `${textSize}px`) faults.push("the text size wasn't set");
  if (html.scrollWidth > Math.min(html.clientWidth, width)) faults.push("the page scrolls sideways");
  const dialog = document.querySelector("dialog");
  if (dialog?.scrollWidth > dialog?.clientWidth) faults.push("the dialog scrolls sideways");

  const isInside = (part, whole) => part.left >= whole.left - 0.5 && part.right <= whole.right + 0.5
    && part.top >= whole.top - 0.5 && part.bottom <= whole.bottom + 0.5;
  const overlaps = (one, other) => Math.min(one.right, other.right) - Math.max(one.left, other.left) > 0.5
    && Math.min(one.bottom, other.bottom) - Math.max(one.top, other.top) > 0.5;

  // What's only there for a screen reader is clipped away.
  const isSeen = (element) => element.checkVisibility() && !element.closest(".sr-only")
    && getComputedStyle(element).clipPath == "none";

  function wordsIn(card) {
    const words = [];
    const nodes = document.createTreeWalker(card, NodeFilter.SHOW_TEXT);
    for (let node; (node = nodes.nextNode()); ) {
      if (!isSeen(node.parentElement)) continue;
      for (const { 0: name, index } of node.data.matchAll(/\w+/g)) {
        const range = new Range();
        range.setStart(node, index);
        range.setEnd(node, index + name.length);
        if (range.getClientRects().length > 1) faults.push(`"${name}" is broken across lines`);

        // A line's box has some room above and below its letters.
        const { x, y, width, height } = range.getBoundingClientRect();
        words.push({ name, node, box: new DOMRect(x, y + 0.2 * height, width, 0.6 * height) });
      }
    }
    return words;
  }

  // Within each of these, nothing may stick out or cover anything else. The chart and the tables
  // scroll in boxes of their own.
  const cards = `.banner, .seated, .head-counts li, header, .brief, .announcer, .desk, [role=tablist],
    dialog footer, figcaption, .help li`;
  for (const card of [...document.querySelectorAll(cards)].filter(isSeen)) {
    const shapes = [...card.querySelectorAll("button, select, img, svg")].filter(isSeen)
      .map((node) => ({ name: node.ariaLabel ?? (node.textContent || "a picture"), node, box: node.getBoundingClientRect() }));
    const parts = [...wordsIn(card), ...shapes]
      .filter(({ node }) => node.parentElement.closest("dialog") == card.closest("dialog"));
    for (const [i, { name, node, box }] of parts.entries()) {
      const holder = node.parentElement.closest("button") ?? card;
      if (!isInside(box, holder.getBoundingClientRect())) faults.push(`"${name}" doesn't fit`);
      for (const other of parts.slice(i + 1)) {
        const isNested = other.node.contains(node) || node.contains(other.node);
        if (!isNested && overlaps(box, other.box)) faults.push(`"${name}" and "${other.name}" overlap`);
      }
    }
  }

  // The drawing is a little smaller than its box, and both have to be big enough.
  for (const crown of document.querySelectorAll(".tally svg, .tally path:first-child")) {
    if (crown.getBoundingClientRect().width < 14) faults.push("the crown is under 14 pixels across");
  }

  return [...new Set(faults)];
}

// Between them these have the longest names, each word that a banner can show, a crown on two
// digits, a full bleachers and both dialogs.
const screens = [
  ["/?puzzle=12"],
  ["/?puzzle=14"],
  ["/?puzzle=5"],
  ["/?puzzle=8", "Close Axolotls", "Close Tigers", "Close Sharks", "Close Wolves"],
  ["/?puzzle=9", "How to play"],
  ["/?puzzle=10", "Close Bears", "Close Tigers", "Hint"],
  ["/?puzzle=12", "Merge Jellyfish", "Dragons host Jellyfish", "Set the minimum to 6", "Merge Tigers"],
  ["/?merger=7", "Merge Wolves", "Axolotls host Wolves"],
  ["/?puzzle=1", "Close Sharks", "See the chart"],
  ["/?school=7", "Set the minimum to 12", "Set the minimum to 1", "Reopen Pickles", "See the chart"],
];

// The screens take turns at every twelfth width. Pass --every-width to see them all at each, which
// takes about ten minutes.
const isThorough = process.argv.includes("--every-width");
const stride = isThorough ? 1 : 12 * screens.length;

// The page is narrower in a short window, and stops growing at 2,080 pixels.
function sizesFor(share) {
  const sizes = [[320, 740], [390, 740], [1280, 700], [1920, 500], [2200, 1200]];
  for (let width = 321 + ((12 * share) % stride); width <= 1600; width += stride) sizes.push([width, 700]);
  return sizes;
}

// A finger gets bigger buttons than a mouse does, and no scroll bar.
async function checkScreen(browser, textSize, isTouch, share) {
  const [address, ...buttons] = screens[share];
  const tab = await browser.newTab();
  await tab.send("Emulation.setTouchEmulationEnabled", { enabled: isTouch });
  await tab.open(address);
  for (const button of buttons) await tab.press(button);
  await tab.until(`!!document.querySelector("dialog, .tools button:first-child:not([aria-disabled=true])")`);

  const widthsOf = new Map();
  for (const [width, height] of sizesFor(share)) {
    await tab.send("Emulation.setDeviceMetricsOverride", { width, height, deviceScaleFactor: 1, mobile: isTouch });

    // The page hears of its new size at the next frame.
    const expression = `new Promise(requestAnimationFrame).then(() => (${findFaults})(${width}, ${textSize}))`;
    const { result } = await tab.send("Runtime.evaluate", { expression, awaitPromise: true, returnByValue: true });
    for (const fault of result.value) widthsOf.set(fault, [...(widthsOf.get(fault) ?? []), width]);
  }

  for (const [fault, widths] of widthsOf) {
    const where = `${screens[share].join(", ")}, ${textSize}-pixel text, ${isTouch ? "touch" : "mouse"}`;
    console.log(`${where}: ${fault} at ${widths.length} widths, ${Math.min(...widths)} to ${Math.max(...widths)}`);
    process.exitCode = 1;
  }
}

await Promise.all([16, 20].map(async (textSize) => {
  const browser = await launch({ flags: [`--blink-settings=defaultFontSize=${textSize}`], minutes: isThorough ? 60 : 10 });
  await Promise.all(screens.flatMap((_, share) =>
    [false, true].map((isTouch) => checkScreen(browser, textSize, isTouch, share))));
  browser.close();
}));
