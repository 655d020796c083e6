#!/usr/bin/env node
// A school has to open, and a hint has to come, within two seconds. Page tests have a simulated
// clock, so this times the built site in Chromium. It counts the processor's time on the page's
// thread, which other work on the machine hardly changes.
import { launch } from "./support/chromium.mjs";

const limitSeconds = 2;

// This is the slowest of the first 100,000 merger schools to be drawn.
const slowSchool = "/?merger=19936";

// The longest search that was found in 3,000 merger schools, and a long one in the last puzzle.
const slowHints = [
  ["/?merger=467", "Close Tigers", "Merge Wolves", "Dragons host Wolves", "Close Bears", "Set the minimum to 11"],
  ["/?puzzle=14", "Close Socks", "Close Wolves"],
  // These end in runs that could be cheaper, where a hint takes two searches.
  ["/?merger=467", "Close Tigers", "Merge Wolves", "Dragons host Wolves", "Close Bears", "Set the minimum to 12", "Set the minimum to 1"],
  ["/?puzzle=14", "Close Socks", "Close Wolves", "Set the minimum to 1"],
];

const browser = await launch();

async function newTab() {
  const tab = await browser.newTab();
  await tab.send("Performance.enable", { timeDomain: "threadTicks" });
  const seconds = async () =>
    (await tab.send("Performance.getMetrics")).metrics.find(({ name }) => name == "TaskDuration").value;
  return { ...tab, seconds };
}

let isFastEnough = true;
function report(what, seconds) {
  console.log(`${what}: ${seconds.toFixed(2)} s`);
  isFastEnough &&= 0 < seconds && seconds < limitSeconds;
}

const school = await newTab();
await school.open(slowSchool);
report(`opening ${slowSchool}`, await school.seconds());

for (const [address, ...buttons] of slowHints) {
  const tab = await newTab();
  await tab.open(address);
  for (const button of buttons) await tab.press(button);
  await tab.until(`document.querySelector(".tools button").ariaDisabled != "true"`);
  const before = await tab.seconds();
  await tab.press("Hint");
  await tab.until(`!!document.querySelector(".hinted")`);
  report(`a hint at ${address}`, (await tab.seconds()) - before);
}

browser.close();
process.exitCode = isFastEnough ? 0 : 1;
