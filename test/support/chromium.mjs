// Drives the built site in Chromium, for what a page test can't set up: the back/forward cache, high
// contrast, keyboard layouts and an exact scroll position.
import { spawn } from "node:child_process";
import { once } from "node:events";
import { mkdtemp, readFile, rm } from "node:fs/promises";
import { createServer } from "node:http";
import { tmpdir } from "node:os";
import { extname, join } from "node:path";
import { after } from "node:test";
import { setTimeout as sleep } from "node:timers/promises";

const types = { ".html": "text/html", ".js": "text/javascript", ".css": "text/css" };

const server = createServer(async (request, response) => {
  const { pathname } = new URL(request.url, "http://localhost");
  const file = pathname === "/" ? "index.html" : pathname;
  const body = await readFile(join(process.env.SITE, file)).catch(() => null);
  const type = body ? types[extname(file)] ?? "application/octet-stream" : "text/html";
  response.writeHead(200, { "content-type": type }).end(body ?? "<main>Another page</main>");
}).listen(0, "127.0.0.1");
await once(server, "listening");

export const site = `http://127.0.0.1:${server.address().port}/`;

const profile = await mkdtemp(join(tmpdir(), "chromium-"));
const chromium = spawn(
  process.env.CHROME_PATH ?? process.env.CHROME ?? "chromium",
  ["--headless", "--no-sandbox", "--remote-debugging-pipe", `--user-data-dir=${profile}`],
  { stdio: ["ignore", "ignore", "ignore", "pipe", "pipe"], timeout: 300_000 },
);

const replies = new Map();
let calls = 0;
let unread = "";

function send(method, params = {}, sessionId) {
  const id = ++calls;
  chromium.stdio[3].write(JSON.stringify({ id, method, params, sessionId }) + "\0");
  return new Promise((resolve, reject) => {
    replies.set(id, ({ result, error }) => error ? reject(Error(error.message)) : resolve(result));
  });
}

chromium.stdio[4].setEncoding("utf8").on("data", chunk => {
  const messages = (unread + chunk).split("\0");
  unread = messages.pop();
  for (const message of messages.map(text => JSON.parse(text))) {
    replies.get(message.id)?.(message);

    // The tester always agrees to leave.
    if (message.method === "Page.javascriptDialogOpening") {
      send("Page.handleJavaScriptDialog", { accept: true }, message.sessionId);
    }
  }
});

after(async () => {
  send("Browser.close");
  await once(chromium, "exit");
  server.close();
  await rm(profile, { recursive: true, force: true, maxRetries: 10 });
});

const keyCodes = { Tab: 9, Enter: 13, Escape: 27, ArrowUp: 38, ArrowRight: 39, ArrowDown: 40 };

class Tab {
  constructor(sessionId) {
    this.send = (method, params) => send(method, params, sessionId);
  }

  // Calls a function in the page.
  async run(code, ...args) {
    const { result, exceptionDetails } = await this.send("Runtime.evaluate", {
      expression: `(${code})(...${JSON.stringify(args)})`,
      awaitPromise: true,
      returnByValue: true,
    });
    if (exceptionDetails) throw Error(exceptionDetails.exception.description);
    return result.value;
  }

  // Calls a function as each page starts, beginning with a reload of this one.
  async beforeEachPage(code) {
    await this.send("Page.addScriptToEvaluateOnNewDocument", { source: `(${code})()` });
    await this.reload();
  }

  settle() {
    return this.run(() => new Promise(done => requestAnimationFrame(() => setTimeout(done))));
  }

  // Takes a step that leads to another document, and waits until that's drawn.
  async navigate(method, params) {
    const before = await this.run(() => performance.timeOrigin);
    await this.send(method, params);
    const hasArrived = old =>
      performance.timeOrigin !== old && document.readyState === "complete"
      && document.querySelector("main") !== null;

    // A question fails if its document goes before it's answered.
    for (let tries = 0; !await this.run(hasArrived, before).catch(() => false); tries++) {
      if (tries === 1000) throw Error(`${method} led nowhere`);
      await sleep(20);
    }

    await this.settle();
  }

  resize(width, height) {
    const metrics = { width, height, deviceScaleFactor: 1, mobile: false };
    return this.send("Emulation.setDeviceMetricsOverride", metrics);
  }

  visit(url) { return this.navigate("Page.navigate", { url }); }
  reload() { return this.navigate("Page.reload"); }

  // Presses Forward this many times, or Back if it's negative.
  async go(steps) {
    for (let i = 0; i < Math.abs(steps); i++) {
      const { currentIndex, entries } = await this.send("Page.getNavigationHistory");
      const entryId = entries[currentIndex + Math.sign(steps)].id;
      await this.navigate("Page.navigateToHistoryEntry", { entryId });
    }
  }

  // `code` is the key's place on the keyboard.
  async key(key, { code, shift = false } = {}) {
    const isLetter = /^[a-z]$/i.test(key);
    const event = {
      key,
      code: code ?? (isLetter ? `Key${key.toUpperCase()}` : key),
      modifiers: shift ? 8 : 0,
      windowsVirtualKeyCode: keyCodes[key],
    };
    const text = key === "Enter" ? "\r" : key.length === 1 ? key : undefined;
    await this.send("Input.dispatchKeyEvent", { ...event, type: "keyDown", text });
    await this.settle();
    await this.send("Input.dispatchKeyEvent", { ...event, type: "keyUp" });
  }

  // Presses each of the keys, which have spaces between them.
  async press(keys) {
    for (const key of keys.split(" ")) await this.key(key);
  }

  // Gives the focus to the control that has these words, and presses a key there.
  async use(words, key = "Enter") {
    await this.run(words => {
      const found = [...document.querySelectorAll("button, label")]
        .find(element => element.textContent.includes(words));
      (found.control ?? found).focus();
    }, words);
    await this.key(key);
  }

  texts(selector) {
    return this.run(
      selector => [...document.querySelectorAll(selector)].map(element => element.textContent.trim()),
      selector,
    );
  }

  async heard() { return (await this.texts(".spoken")).join("\n"); }

  async begin(level, number) {
    await this.use(level, " ");
    await this.use("Form number", "End");
    await this.run(() => document.activeElement.select());
    await this.press([...`${number}`].join(" "));
    await this.use("Start the exercise");
  }

  async report(defect) {
    await this.press("r");
    await this.use(defect, " ");
    await this.use("File the finding");
  }

  async finish() {
    await this.press("Escape");
    await this.use("Finish and turn the lights on");
  }
}

// Opens the site in a new tab, which is closed when the test ends.
export async function openTab(test) {
  const { targetId } = await send("Target.createTarget", { url: "about:blank" });
  test.after(() => send("Target.closeTarget", { targetId }));
  const tab = new Tab((await send("Target.attachToTarget", { targetId, flatten: true })).sessionId);
  await tab.send("Page.enable");
  await tab.resize(1280, 800);
  await tab.visit(site);
  return tab;
}
