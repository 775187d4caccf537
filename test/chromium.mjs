// Drives the built site in Chromium, for what a page test can't set up: the browser's default font,
// its scroll bars and its graphics process.
import { spawn } from "node:child_process";
import { once } from "node:events";
import { mkdtemp, readFile, rm } from "node:fs/promises";
import { createServer } from "node:http";
import { tmpdir } from "node:os";
import { extname, join } from "node:path";
import { setTimeout as sleep } from "node:timers/promises";

const contentTypes = { ".html": "text/html", ".js": "text/javascript", ".css": "text/css" };

async function serveSite() {
  const server = createServer(async (request, response) => {
    const { pathname } = new URL(request.url, "http://site");
    const file = join(process.env.SITE, pathname === "/" ? "index.html" : pathname);
    const body = await readFile(file).catch(() => null);
    response.writeHead(body ? 200 : 404, { "content-type": contentTypes[extname(file)] ?? "" });
    response.end(body);
  });
  await once(server.listen(0, "127.0.0.1"), "listening");
  return server;
}

class NoAnswer extends Error {}

// Returns a function that sends a command of the DevTools protocol, and waits for its result.
function connect(browser) {
  const waiting = new Map();
  let lastId = 0, unread = "", hasCrashed = false;
  browser.stdio[4].setEncoding("utf8").on("data", (text) => {
    const messages = (unread + text).split("\0");
    unread = messages.pop();
    for (const { id, method, result, error } of messages.map((message) => JSON.parse(message))) {
      if (method === "Inspector.targetCrashed") hasCrashed = true;
      if (error) waiting.get(id)?.reject(new Error(error.message));
      else waiting.get(id)?.resolve(result);
    }
  });
  return (method, params = {}, sessionId) => new Promise((resolve, reject) => {
    waiting.set(++lastId, { resolve, reject });
    const silence = `no answer to ${method} ${JSON.stringify(params)}`;
    setTimeout(() => reject(hasCrashed ? new Error(`the page crashed: ${silence}`) : new NoAnswer(silence)), 60_000).unref();
    browser.stdio[3].write(JSON.stringify({ id: lastId, method, params, sessionId }) + "\0");
  });
}

// Runs `steps` on a tab that has nothing saved, and asks for reduced motion.
//
// On a busy machine, Chromium deadlocks once in some tens of thousands of quick resizes. Then the steps
// start again in a new browser, once. Any other silence fails, as when the page loops or has crashed.
export async function withTab(flags, steps) {
  for (const isLastTry of [false, true]) {
    const isDone = await inNewBrowser(flags, async (tab) => {
      try {
        await steps(tab);
        return true;
      } catch (error) {
        if (isLastTry || !(error instanceof NoAnswer && (await tab.isDeadlocked()))) throw error;
        console.warn(`Chromium deadlocked, with ${error.message}, so its steps start again`);
        return false;
      }
    });
    if (isDone) return;
  }
}

async function inNewBrowser(flags, steps) {
  const [server, profile] = [await serveSite(), await mkdtemp(join(tmpdir(), "tower-"))];
  const browser = spawn(
    process.env.CHROME_PATH || "chromium",
    ["--headless", "--no-sandbox", "--remote-debugging-pipe", `--user-data-dir=${profile}`, ...flags],
    // A browser that's killed leaves its temporary files, so they go where they're removed.
    { stdio: ["ignore", "ignore", "ignore", "pipe", "pipe"], env: { ...process.env, TMPDIR: profile } },
  );
  const [send, exited] = [connect(browser), once(browser, "exit")];
  try {
    const { targetId } = await send("Target.createTarget", { url: "about:blank" });
    const { sessionId } = await send("Target.attachToTarget", { targetId, flatten: true });
    const tab = new Tab(send, sessionId, `http://127.0.0.1:${server.address().port}`);
    await tab.setReducedMotion(true);
    return await steps(tab);
  } finally {
    browser.kill("SIGKILL");
    await exited;
    server.close();
    await rm(profile, { recursive: true, force: true, maxRetries: 5 });
  }
}

export async function becomesTrue(seconds, condition) {
  const deadline = Date.now() + seconds * 1000;
  while (!(await condition())) {
    if (Date.now() > deadline) return false;
    await sleep(50);
  }
  return true;
}

class Tab {
  constructor(send, sessionId, origin) {
    this.sendToBrowser = send;
    this.send = (method, params) => send(method, params, sessionId);
    this.origin = origin;
  }

  // Calls a function in the page, so it can use nothing from here but its arguments.
  async run(code, ...values) {
    const { result, exceptionDetails } = await this.send("Runtime.evaluate", {
      expression: `(${code})(...${JSON.stringify(values)})`,
      awaitPromise: true,
      returnByValue: true,
    });
    if (exceptionDetails) throw new Error(result.description);
    return result.value;
  }

  // Whether the page's process is both silent and asleep for ten seconds. Its compositor still ticks,
  // but a page in a loop would use far more than a second of processor time.
  async isDeadlocked() {
    const secondsUsed = async () => {
      const { processInfo } = await this.sendToBrowser("SystemInfo.getProcessInfo");
      return processInfo.filter((it) => it.type === "renderer").reduce((sum, it) => sum + it.cpuTime, 0);
    };

    const before = await secondsUsed();
    const isSilent = await Promise.race([this.run(() => false), sleep(10_000, true)]);
    return isSilent && Math.abs((await secondsUsed()) - before) < 1;
  }

  // Waits until the page has drawn what it now has to show.
  settle() {
    return this.run(() => new Promise((done) => requestAnimationFrame(() => requestAnimationFrame(done))));
  }

  // Opens the page afresh, with nothing saved but the logbook of these jobs.
  async open(address, jobs = []) {
    await this.send("Page.navigate", { url: `${this.origin}/licenses.txt` });
    await this.run((text) => localStorage.setItem("logbook", text), JSON.stringify({ jobs }));
    await this.send("Page.navigate", { url: this.origin + address });
    const isDrawn = () => this.run(() => document.querySelector("canvas") !== null);
    if (!(await becomesTrue(60, isDrawn))) throw new Error(`${address} didn't open`);
    await this.settle();
  }

  resize(width, height, deviceScaleFactor = 1) {
    return this.send("Emulation.setDeviceMetricsOverride", { width, height, deviceScaleFactor, mobile: false });
  }

  setDefaultFont(pixels) {
    return this.send("Page.setFontSizes", { fontSizes: { standard: pixels } });
  }

  setReducedMotion(isReduced) {
    const feature = { name: "prefers-reduced-motion", value: isReduced ? "reduce" : "no-preference" };
    return this.send("Emulation.setEmulatedMedia", { features: [feature] });
  }

  // Scrolls to a control and clicks its middle, which presses whatever is on top there.
  async press(label) {
    const [x, y] = await this.run((label) => {
      const control = [...document.querySelectorAll("dialog :is(button, label)"), ...document.querySelectorAll("button, label")]
        .find((it) => (it.ariaLabel ?? it.textContent) === label);
      if (!control) throw new Error(`there's no "${label}"`);
      control.scrollIntoView({ block: "center" });
      const box = control.getBoundingClientRect();
      return [box.x + box.width / 2, box.y + box.height / 2];
    }, label);
    await this.click(x, y);
  }

  async click(x, y) {
    for (const type of ["mousePressed", "mouseReleased"]) {
      await this.send("Input.dispatchMouseEvent", { type, x, y, button: "left", clickCount: 1 });
    }
    await this.settle();
  }

  // The shop window's picture, as a PNG in base 64. Reading the canvas could take it off the GPU.
  async picture() {
    const clip = await this.run(() => {
      const { x, y, width, height } = document.querySelector("canvas").getBoundingClientRect();
      return { x: x + scrollX, y: y + scrollY, width, height, scale: 1 };
    });
    return (await this.send("Page.captureScreenshot", { clip, optimizeForSpeed: true })).data;
  }

  saved() {
    return this.run(() => localStorage.getItem("logbook"));
  }

  texts(selector) {
    return this.run((it) => [...document.querySelectorAll(it)].map((found) => found.textContent), selector);
  }
}
