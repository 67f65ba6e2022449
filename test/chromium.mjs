// What the scripts need to open a built site in a real browser.
import { spawn } from "node:child_process";
import { once } from "node:events";
import { mkdtempSync, readFile, rmSync } from "node:fs";
import { createServer } from "node:http";
import { tmpdir } from "node:os";
import { extname, join } from "node:path";

export const chromium = process.env.CHROME_PATH ?? "chromium";

export function chromium_flags(profile) {
  const flags = ["--headless", `--user-data-dir=${profile}`];
  return process.env.STET_NO_BROWSER_SANDBOX === "1" ? [...flags, "--no-sandbox"] : flags;
}

// Serves a folder as plain files, until the script ends, and returns its address.
export async function serve(folder) {
  const types = { ".html": "text/html", ".js": "text/javascript", ".css": "text/css" };
  const server = createServer((request, response) => {
    const path = join(folder, request.url === "/" ? "index.html" : request.url);
    readFile(path, (error, bytes) => {
      if (error) return response.writeHead(404).end();
      const type = types[extname(path)] ?? "application/octet-stream";
      response.writeHead(200, { "content-type": type }).end(bytes);
    });
  });
  await once(server.listen(0, "127.0.0.1").unref(), "listening");
  return `http://127.0.0.1:${server.address().port}/`;
}

// Runs `steps` with a function that sends a command of the DevTools protocol to a new tab.
export async function with_tab(steps) {
  const profile = mkdtempSync(join(tmpdir(), "chromium-"));
  const browser = spawn(chromium, [...chromium_flags(profile), "--remote-debugging-pipe"], {
    stdio: ["ignore", "ignore", "ignore", "pipe", "pipe"],
    timeout: 600_000,
  });
  const closed = once(browser, "close");
  const waiting = new Map();
  let last_id = 0;
  let unread = "";
  browser.stdio[4].setEncoding("utf8").on("data", (text) => {
    const messages = (unread + text).split("\0");
    unread = messages.pop();
    for (const message of messages.map((it) => JSON.parse(it))) waiting.get(message.id)?.(message);
  });

  async function send(method, params = {}, sessionId) {
    const id = ++last_id;
    browser.stdio[3].write(`${JSON.stringify({ id, method, params, sessionId })}\0`);
    const { result, error } = await new Promise((resolve) => waiting.set(id, resolve));
    if (error) throw new Error(`${method}: ${error.message}`);
    return result;
  }

  try {
    const { targetId } = await send("Target.createTarget", { url: "about:blank" });
    const { sessionId } = await send("Target.attachToTarget", { targetId, flatten: true });
    await steps((method, params) => send(method, params, sessionId));
  } finally {
    send("Browser.close");
    await closed;
    rmSync(profile, { recursive: true, force: true, maxRetries: 5 });
  }
}
