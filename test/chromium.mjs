// Opens the built page in Chromium, for the checks that a page test can't make: it can't change the
// browser's font, or read a color.
import { spawn } from "node:child_process";
import { once } from "node:events";
import { mkdtemp, readFile, rm } from "node:fs/promises";
import { createServer } from "node:http";
import { tmpdir } from "node:os";
import { extname, join } from "node:path";

const contentTypes = { ".html": "text/html", ".js": "text/javascript", ".svg": "image/svg+xml" };

async function serve(folder) {
  const server = createServer(async (request, response) => {
    const path = request.url === "/" ? "/index.html" : request.url;
    const body = await readFile(join(folder, path)).catch(() => null);
    response.writeHead(body ? 200 : 404, { "content-type": contentTypes[extname(path)] ?? "" });
    response.end(body);
  });
  await once(server.listen(0, "127.0.0.1"), "listening");

  // If Chromium dies, the server alone shouldn't keep the script waiting.
  return server.unref();
}

function launch(profile) {
  const flags = ["--headless", "--remote-debugging-pipe", `--user-data-dir=${profile}`];

  // Chromium won't start as root with its sandbox on. It only loads this project's own page.
  if (process.getuid() === 0) flags.push("--no-sandbox");
  const stdio = ["ignore", "ignore", "ignore", "pipe", "pipe"];
  return spawn(process.env.CHROME_PATH ?? "chromium", flags, { stdio });
}

// Returns a function that sends one command of the DevTools protocol, and waits for its result.
function connect(chromium) {
  const waiting = new Map();
  let lastId = 0;
  let unread = "";
  chromium.stdio[4].setEncoding("utf8").on("data", text => {
    const messages = (unread + text).split("\0");
    unread = messages.pop();
    for (const message of messages.map(JSON.parse)) waiting.get(message.id)?.(message);
  });

  return async (method, params, sessionId) => {
    const id = ++lastId;
    chromium.stdio[3].write(JSON.stringify({ id, method, params, sessionId }) + "\0");
    const { result, error } = await new Promise(resolve => waiting.set(id, resolve));
    if (error) throw new Error(`${method}: ${error.message}`);
    return result;
  };
}

class Tab {
  constructor(send, address) {
    this.send = send;
    this.address = address;
  }

  // Calls a function in the page. Its arguments and its result travel as JSON.
  async run(action, ...args) {
    const { result, exceptionDetails } = await this.send("Runtime.evaluate", {
      expression: `(${action})(...${JSON.stringify(args)})`,
      awaitPromise: true,
      returnByValue: true,
    });
    if (exceptionDetails) throw new Error(exceptionDetails.exception.description);
    return result.value;
  }

  async waitFor(selector) {
    for (let tries = 0; tries < 600; tries++) {
      if (await this.run(selector => !!document.querySelector(selector), selector)) return;
      await new Promise(resolve => setTimeout(resolve, 50));
    }
    throw new Error(`the page never showed ${selector}`);
  }

  async click(selector) {
    await this.waitFor(selector);
    await this.run(async selector => {
      document.querySelector(selector).dispatchEvent(new PointerEvent("click", { bubbles: true }));
      await new Promise(requestAnimationFrame);
    }, selector);
  }

  resize(width, height) {
    const metrics = { width, height, deviceScaleFactor: 1, mobile: false };
    return this.send("Emulation.setDeviceMetricsOverride", metrics);
  }

  // Starts with nothing saved, and with animations off, so that what's measured is at rest.
  async openNet(title, { font = 16, scheme = "light" } = {}) {
    await this.send("Page.navigate", { url: "about:blank" });
    await this.send("Storage.clearDataForOrigin", { origin: this.address, storageTypes: "all" });
    await this.send("Page.setFontSizes", { fontSizes: { standard: font } });
    await this.send("Emulation.setEmulatedMedia", {
      features: [
        { name: "prefers-color-scheme", value: scheme },
        { name: "prefers-reduced-motion", value: "reduce" },
      ],
    });
    await this.send("Page.navigate", { url: this.address });
    await this.click("[aria-label='Your sky']");
    await this.click(`dialog [aria-label^='${title},']`);
  }

  // `sides` is as in "the net, 21 and 29".
  async place(number, sides) {
    const name = `Balloon ${number}`;
    await this.click(`#hand :is([aria-label='${name}'], [aria-label^='${name},'])`);
    await this.click(`[aria-label^='Gap between ${sides},']`);
  }
}

// Gives `steps` a tab for the site in SITE, and stops everything when they end.
export async function withTab(steps) {
  const server = await serve(process.env.SITE);
  const profile = await mkdtemp(join(tmpdir(), "balloons-"));
  const chromium = launch(profile);
  const closed = once(chromium, "close");
  const send = connect(chromium);
  try {
    const { targetId } = await send("Target.createTarget", { url: "about:blank" });
    const { sessionId } = await send("Target.attachToTarget", { targetId, flatten: true });
    const address = `http://127.0.0.1:${server.address().port}`;
    await steps(new Tab((method, params) => send(method, params, sessionId), address));
  } finally {
    send("Browser.close");
    await closed;
    server.close();
    await rm(profile, { recursive: true, force: true, maxRetries: 5 });
  }
}
