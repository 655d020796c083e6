#!/usr/bin/env node
// A school has to open, and a hint has to come, within two seconds. Page tests have a simulated
// clock, so this times the built site in Chromium. It counts the processor's time on the page's
// thread, which other work on the machine hardly changes.
import { spawn } from "node:child_process";
import { once } from "node:events";
import { mkdtempSync, readFileSync, rmSync } from "node:fs";
import { createServer } from "node:http";
import { tmpdir } from "node:os";
import { extname, join } from "node:path";

const limitSeconds = 2;

// This is the slowest of the first 100,000 merger schools to be drawn.
const slowSchool = "/?merger=19936";

// The longest search that was found in 3,000 merger schools, and a long one in the last puzzle.
const slowHints = [
  ["/?merger=467", "Close Tigers", "Merge Wolves", "Dragons host Wolves", "Close Bears", "Set the minimum to 11"],
  ["/?puzzle=14", "Close Socks", "Close Wolves"],
  // These end in runs that could be cheaper, where a hint takes two searches.
  ["/?merger=467", "Close Tigers", "Merge Wolves", "Dragons host Wolves", "Close Bears", "Set the minimum to 12", "Set the minimum to 1"],
  ["/?puzzle=14", "Close Socks", "Close Wolves", "Set the minimum to 1"],
];

const types = { ".html": "text/html", ".js": "text/javascript", ".css": "text/css", ".svg": "image/svg+xml" };
const server = createServer((request, response) => {
  const path = new URL(request.url, origin).pathname.replace(/\/$/, "/index.html");
  try {
    const body = readFileSync(join(process.env.SITE, path));
    response.writeHead(200, { "content-type": types[extname(path)] ?? "text/plain" }).end(body);
  } catch {
    response.writeHead(404).end();
  }
}).listen(0, "127.0.0.1");
await once(server, "listening");
const origin = `http://127.0.0.1:${server.address().port}`;

const profile = mkdtempSync(join(tmpdir(), "speed-"));
const browser = spawn(
  process.env.CHROME_PATH ?? process.env.CHROME ?? "chromium",
  ["--headless", "--no-sandbox", "--remote-debugging-pipe", `--user-data-dir=${profile}`],
  { stdio: ["ignore", "ignore", "ignore", "pipe", "pipe"], timeout: 120_000 },
);
browser.on("close", () => {
  server.close();
  rmSync(profile, { recursive: true, force: true, maxRetries: 5 });
});

// The DevTools protocol: JSON messages that end in a zero byte, each reply with its call's id.
const replies = [];
let unread = "";
browser.stdio[4].setEncoding("utf8").on("data", (text) => {
  const messages = (unread + text).split("\0");
  unread = messages.pop();
  for (const message of messages.map((json) => JSON.parse(json))) replies[message.id]?.(message.result);
});
const call = (method, params, sessionId) => new Promise((resolve) => {
  const id = replies.push(resolve) - 1;
  browser.stdio[3].write(JSON.stringify({ id, method, params, sessionId }) + "\0");
});

async function newTab() {
  const { targetId } = await call("Target.createTarget", { url: "about:blank" });
  const { sessionId } = await call("Target.attachToTarget", { targetId, flatten: true });
  const send = (method, params) => call(method, params, sessionId);
  const until = async (expression) => {
    while (!(await send("Runtime.evaluate", { expression }))?.result.value) {
      await new Promise((resolve) => setTimeout(resolve, 50));
    }
  };

  await send("Performance.enable", { timeDomain: "threadTicks" });
  await send("Emulation.setEmulatedMedia", { features: [{ name: "prefers-reduced-motion", value: "reduce" }] });
  return {
    until,
    open: async (address) => {
      await send("Page.navigate", { url: origin + address });
      await until(`!!document.querySelector(".banner")`);
    },
    press: (label) => until(`[...document.querySelectorAll("button:not([aria-disabled=true])")]
      .some((button) => (button.ariaLabel ?? button.textContent) == "${label}" && !button.click())`),
    seconds: async () =>
      (await send("Performance.getMetrics")).metrics.find(({ name }) => name == "TaskDuration").value,
  };
}

let isFastEnough = true;
function report(what, seconds) {
  console.log(`${what}: ${seconds.toFixed(2)} s`);
  isFastEnough &&= 0 < seconds && seconds < limitSeconds;
}

const school = await newTab();
await school.open(slowSchool);
report(`opening ${slowSchool}`, await school.seconds());

for (const [address, ...buttons] of slowHints) {
  const tab = await newTab();
  await tab.open(address);
  for (const button of buttons) await tab.press(button);
  await tab.until(`document.querySelector(".tools button").ariaDisabled != "true"`);
  const before = await tab.seconds();
  await tab.press("Hint");
  await tab.until(`!!document.querySelector(".hinted")`);
  report(`a hint at ${address}`, (await tab.seconds()) - before);
}

call("Browser.close");
process.exitCode = isFastEnough ? 0 : 1;
