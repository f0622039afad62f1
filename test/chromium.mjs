// Opens a built site in Chromium, for what test_tabs can't ask of it.
import { spawn } from "node:child_process";
import { once } from "node:events";
import { mkdtempSync, readFileSync, rmSync } from "node:fs";
import { createServer } from "node:http";
import { tmpdir } from "node:os";
import { extname, join } from "node:path";

const types = { ".html": "text/html", ".css": "text/css", ".js": "text/javascript", ".svg": "image/svg+xml" };

async function serve(site) {
  const server = createServer((request, response) => {
    const { pathname } = new URL(request.url, "http://127.0.0.1");
    const file = join(site, pathname === "/" ? "index.html" : pathname);
    try {
      const body = readFileSync(file);
      response.writeHead(200, { "content-type": types[extname(file)] ?? "application/octet-stream" }).end(body);
    } catch {
      response.writeHead(404).end();
    }
  });
  await once(server.listen(0, "127.0.0.1"), "listening");
  return server;
}

// Gives a function that sends one command of the DevTools protocol, and waits for its answer.
function connect(browser) {
  const waiting = new Map();
  let [count, unread] = [0, ""];
  browser.stdio[4].setEncoding("utf8").on("data", (chunk) => {
    const messages = (unread + chunk).split("\0");
    unread = messages.pop();
    for (const message of messages.map((text) => JSON.parse(text))) waiting.get(message.id)?.(message);
  });
  return (method, params = {}, sessionId) =>
    new Promise((resolve, reject) => {
      waiting.set(++count, ({ result, error }) => (error ? reject(Error(`${method}: ${error.message}`)) : resolve(result)));
      setTimeout(reject, 60_000, Error(`${method} got no answer.`)).unref();
      browser.stdio[3].write(JSON.stringify({ id: count, method, params, sessionId }) + "\0");
    });
}

// Calls `use` with a way to command a new tab, and the site's address.
export async function withTab(site, use) {
  const server = await serve(site);
  const profile = mkdtempSync(join(tmpdir(), "bell-"));
  const flags = ["--headless", "--no-sandbox", "--remote-debugging-pipe", `--user-data-dir=${profile}`];
  const browser = spawn(process.env.CHROME ?? process.env.CHROME_PATH ?? "chromium", flags, { stdio: ["ignore", "ignore", "ignore", "pipe", "pipe"] });
  const send = connect(browser);
  try {
    const { targetId } = await send("Target.createTarget", { url: "about:blank" });
    const { sessionId } = await send("Target.attachToTarget", { targetId, flatten: true });
    await use((method, params) => send(method, params, sessionId), `http://127.0.0.1:${server.address().port}`);
  } finally {
    send("Browser.close");
    await once(browser, "exit");
    server.close();
    rmSync(profile, { recursive: true, force: true, maxRetries: 5 });
  }
}
