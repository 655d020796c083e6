// Opens the built site in Chromium, for the scripts that need more than a page test can give.
import { spawn } from "node:child_process";
import { once } from "node:events";
import { mkdtempSync, readFileSync, rmSync } from "node:fs";
import { createServer } from "node:http";
import { tmpdir } from "node:os";
import { extname, join } from "node:path";

const types = { ".html": "text/html", ".js": "text/javascript", ".css": "text/css", ".svg": "image/svg+xml" };

async function serveSite() {
  const server = createServer((request, response) => {
    const path = request.url.split("?")[0].replace(/\/$/, "/index.html");
    try {
      const body = readFileSync(join(process.env.SITE, path));
      response.writeHead(200, { "content-type": types[extname(path)] ?? "text/plain" }).end(body);
    } catch {
      response.writeHead(404).end();
    }
  }).listen(0, "127.0.0.1");
  await once(server, "listening");
  return server;
}

// The DevTools protocol: JSON messages that end in a zero byte, each reply with its call's id.
function devTools(browser) {
  const replies = [];
  let unread = "";
  browser.stdio[4].setEncoding("utf8").on("data", (text) => {
    const messages = (unread + text).split("\0");
    unread = messages.pop();
    for (const message of messages.map((json) => JSON.parse(json))) replies[message.id]?.(message.result);
  });
  return (method, params, sessionId) => new Promise((resolve) => {
    const id = replies.push(resolve) - 1;
    browser.stdio[3].write(JSON.stringify({ id, method, params, sessionId }) + "\0");
  });
}

async function newTab(call, origin) {
  const { targetId } = await call("Target.createTarget", { url: "about:blank", newWindow: true });
  const { sessionId } = await call("Target.attachToTarget", { targetId, flatten: true });
  const send = (method, params) => call(method, params, sessionId);
  const until = async (expression) => {
    while (!(await send("Runtime.evaluate", { expression }))?.result.value) {
      await new Promise((resolve) => setTimeout(resolve, 50));
    }
  };

  await send("Emulation.setEmulatedMedia", { features: [{ name: "prefers-reduced-motion", value: "reduce" }] });
  return {
    send,
    until,
    open: async (address) => {
      await send("Page.navigate", { url: origin + address });
      await until(`!!document.querySelector(".banner")`);
    },
    // It waits until the button can be pressed.
    press: (label) => until(`[...document.querySelectorAll("button:not([aria-disabled=true])")]
      .some((button) => (button.ariaLabel ?? button.textContent) == "${label}" && !button.click())`),
  };
}

// If the browser is still open after `minutes`, it's stopped and the script fails.
export async function launch({ flags = [], minutes = 2 } = {}) {
  const server = await serveSite();
  const profile = mkdtempSync(join(tmpdir(), "gym-"));
  const browser = spawn(
    process.env.CHROME_PATH ?? process.env.CHROME ?? "chromium",
    ["--headless", "--no-sandbox", "--remote-debugging-pipe", `--user-data-dir=${profile}`, ...flags],
    { stdio: ["ignore", "ignore", "ignore", "pipe", "pipe"], timeout: minutes * 60_000 },
  );
  browser.on("close", () => {
    server.close();
    rmSync(profile, { recursive: true, force: true, maxRetries: 5 });
  });

  const call = devTools(browser);
  return {
    newTab: () => newTab(call, `http://127.0.0.1:${server.address().port}`),
    close: () => call("Browser.close"),
  };
}
