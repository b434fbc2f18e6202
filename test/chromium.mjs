// Opens the built site in Chromium, for the browser's settings that a page test can't change.
import { spawn } from "node:child_process";
import { once } from "node:events";
import { mkdtempSync, readFileSync, rmSync } from "node:fs";
import { createServer } from "node:http";
import { tmpdir } from "node:os";
import { extname, join } from "node:path";

const contentTypes = { ".html": "text/html", ".js": "text/javascript", ".css": "text/css" };
const timeLimitMs = 5 * 60 * 1000;

async function serveSite() {
  const server = createServer((request, response) => {
    const path = new URL(request.url, "http://localhost").pathname.replace(/\/$/, "/index.html");
    try {
      const body = readFileSync(join(process.env.SITE, path));
      response.writeHead(200, { "content-type": contentTypes[extname(path)] ?? "" }).end(body);
    } catch {
      response.writeHead(404).end();
    }
  });
  await once(server.listen(0, "127.0.0.1"), "listening");
  return server;
}

// Gives a function that sends a command of the DevTools protocol, and waits for its result.
function connect(chromium) {
  const waiting = new Map();
  let lastId = 0;
  let unread = "";
  chromium.stdio[4].setEncoding("utf8").on("data", (text) => {
    const messages = (unread + text).split("\0");
    unread = messages.pop();
    for (const message of messages.map((it) => JSON.parse(it))) waiting.get(message.id)?.(message);
  });

  return async (method, params, sessionId) => {
    const id = ++lastId;
    chromium.stdio[3].write(JSON.stringify({ id, method, params, sessionId }) + "\0");
    const { result, error } = await new Promise((resolve) => waiting.set(id, resolve));
    if (error) throw new Error(`${method}: ${error.message}`);
    return result;
  };
}

class Tab {
  constructor(send, origin) {
    Object.assign(this, { send, origin });
  }

  // Calls a function in the page, once the page has had two frames to catch up.
  async run(fn, ...args) {
    const frame = "await new Promise(requestAnimationFrame);";
    const expression = `(async () => { ${frame} ${frame} return (${fn})(...${JSON.stringify(args)}) })()`;
    const options = { expression, awaitPromise: true, returnByValue: true };
    const { result, exceptionDetails } = await this.send("Runtime.evaluate", options);
    if (exceptionDetails) throw new Error(exceptionDetails.exception.description);
    return result.value;
  }

  // Opens a puzzle with nothing saved.
  async visit(query) {
    await this.send("Storage.clearDataForOrigin", { origin: this.origin, storageTypes: "local_storage" });
    await this.send("Page.navigate", { url: `${this.origin}/${query}` });
    while (!(await this.run(() => document.querySelector(".board") !== null)));
  }

  async usePhone(width, height, fontSize) {
    await this.send("Emulation.setTouchEmulationEnabled", { enabled: true });
    await this.send("Emulation.setDeviceMetricsOverride", { width, height, deviceScaleFactor: 1, mobile: true });
    await this.send("Page.setFontSizes", { fontSizes: { standard: fontSize } });
  }

  // Presses a button by its label, or else what a CSS selector matches, wherever that is.
  press(target) {
    return this.run((target) => {
      const buttons = [...document.querySelectorAll("button")];
      const element = buttons.find((it) => (it.ariaLabel ?? it.textContent) === target)
        ?? document.querySelector(target);
      element.dispatchEvent(new MouseEvent("click", { bubbles: true, cancelable: true }));
    }, target);
  }
}

// Reports each fault, and has the script fail at its end.
export function expectNone(situation, faults) {
  for (const fault of faults) {
    console.error(`${situation}: ${fault}`);
    process.exitCode = 1;
  }
}

export async function withTab(steps) {
  const server = await serveSite();
  const profile = mkdtempSync(join(tmpdir(), "circles-"));

  // Chromium's sandbox won't start for root, and only this site is opened.
  const flags = ["--headless", "--no-sandbox", "--remote-debugging-pipe"];
  const chromium = spawn(
    process.env.CHROME || process.env.CHROME_PATH || "chromium",
    [...flags, `--user-data-dir=${profile}`],
    { stdio: ["ignore", "ignore", "pipe", "pipe", "pipe"], timeout: timeLimitMs },
  );

  // Its helpers share its standard error, so this waits until none is writing to the profile.
  chromium.stderr.resume();
  const ended = once(chromium, "close");
  const send = connect(chromium);

  async function run() {
    const { targetId } = await send("Target.createTarget", { url: "about:blank" });
    const { sessionId } = await send("Target.attachToTarget", { targetId, flatten: true });
    const origin = `http://127.0.0.1:${server.address().port}`;
    await steps(new Tab((method, params) => send(method, params, sessionId), origin));
  }

  try {
    await Promise.race([run(), ended.then(() => Promise.reject(new Error("Chromium has ended")))]);
  } finally {
    chromium.kill();
    await ended;
    server.close();
    rmSync(profile, { recursive: true, force: true });
  }
}
