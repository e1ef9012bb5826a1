// Opens the built site in Chromium, for what a page test can't set. Scripts import this.
import { spawn } from "node:child_process";
import { once } from "node:events";
import { mkdtempSync, readFile, rmSync } from "node:fs";
import { createServer } from "node:http";
import { tmpdir } from "node:os";
import { extname, join } from "node:path";

const types = { ".html": "text/html", ".js": "text/javascript", ".svg": "image/svg+xml" };

async function serve(folder) {
  const server = createServer((request, response) => {
    const { pathname } = new URL(request.url, "http://127.0.0.1");
    const file = join(folder, pathname === "/" ? "index.html" : pathname);
    readFile(file, (error, body) => {
      response.writeHead(error ? 404 : 200, { "content-type": types[extname(file)] ?? "text/plain" });
      response.end(body);
    });
  });
  await once(server.listen(0, "127.0.0.1"), "listening");
  return server;
}

// Returns a function that sends a DevTools command. Each message on the pipes ends in a zero byte.
function connect(browser) {
  const waiting = new Map();
  let unread = "";
  let sent = 0;
  browser.stdio[4].setEncoding("utf8").on("data", (text) => {
    const messages = (unread + text).split("\0");
    unread = messages.pop();
    for (const message of messages.map((it) => JSON.parse(it))) waiting.get(message.id)?.(message);
  });

  return async (method, params, sessionId) => {
    const id = ++sent;
    browser.stdio[3].write(JSON.stringify({ id, method, params, sessionId }) + "\0");
    const { result, error } = await new Promise((resolve) => waiting.set(id, resolve));
    if (error) throw new Error(`${method}: ${error.message}`);
    return result;
  };
}

function tabOf(send, address) {
  // Runs a function in the page, and returns its result.
  async function run(code, ...args) {
    const expression = `(${code})(...${JSON.stringify(args)})`;
    const answer = await send("Runtime.evaluate", { expression, awaitPromise: true, returnByValue: true });
    if (answer.exceptionDetails) throw new Error(answer.exceptionDetails.exception.description);
    return answer.result.value;
  }

  const settle = () => run(() => new Promise((done) => requestAnimationFrame(() => setTimeout(done))));
  const texts = (selector) => run((it) => [...document.querySelectorAll(it)].map((e) => e.textContent), selector);

  return {
    send,
    run,
    texts,
    // Loads the page with nothing saved.
    async open() {
      await send("Storage.clearDataForOrigin", { origin: address, storageTypes: "local_storage" });
      await send("Page.navigate", { url: address });
      while ((await texts(".member")).length === 0) await settle();
    },
    async setWindow(fontSize, width, height) {
      await send("Emulation.setDeviceMetricsOverride", { width, height, deviceScaleFactor: 1, mobile: false });
      await send("Page.setFontSizes", { fontSizes: { standard: fontSize } });
      await settle();
    },
    async click(selector) {
      await run((it) => document.querySelector(it).click(), selector);
      await settle();
    },
    async type(keys) {
      for (const key of keys) {
        for (const type of ["keyDown", "keyUp"]) await send("Input.dispatchKeyEvent", { type, key });
      }
      await settle();
    },
  };
}

export async function withTab(steps) {
  const server = await serve(process.env.SITE);
  const profile = mkdtempSync(join(tmpdir(), "monkeys-"));
  const flags = ["--headless", "--remote-debugging-pipe", "--mute-audio", `--user-data-dir=${profile}`];

  // Nothing then glides, so the page can be measured at once.
  flags.push("--force-prefers-reduced-motion");

  // This is the setting that `stet test` goes by, since Chromium has no sandbox for root.
  if (process.env.STET_NO_BROWSER_SANDBOX === "1") flags.push("--no-sandbox");
  const browser = spawn(process.env.CHROME_PATH ?? "chromium", flags, {
    stdio: ["ignore", "ignore", "ignore", "pipe", "pipe"],
  });

  const send = connect(browser);
  try {
    const { targetId } = await send("Target.createTarget", { url: "about:blank" });
    const { sessionId } = await send("Target.attachToTarget", { targetId, flatten: true });
    const address = `http://127.0.0.1:${server.address().port}`;
    await steps(tabOf((method, params) => send(method, params, sessionId), address));
  } finally {
    // It may exit before it answers.
    send("Browser.close");
    await once(browser, "exit");
    server.close();
    rmSync(profile, { recursive: true, force: true, maxRetries: 5 });
  }
}
