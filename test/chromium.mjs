// Drives the built page in Chromium, for the scripts beside this file.
import assert from "node:assert/strict";
import { spawn } from "node:child_process";
import { once } from "node:events";
import { mkdtempSync, readFileSync, rmSync } from "node:fs";
import { createServer } from "node:http";
import { tmpdir } from "node:os";
import { extname, join } from "node:path";

// This runs in the page, and gives a script that runs there its steps.
function addHelpers() {
  const pause = () => new Promise((resolve) => setTimeout(resolve, 50));
  window.until = async (isReady) => {
    for (let tries = 0; !isReady(); tries++) {
      if (tries === 600) throw new Error(`Still waiting, at: ${document.body.innerText}`);
      await pause();
    }
  };
  window.alerts = () =>
    [...document.querySelectorAll("[role=alert]")].map((it) => it.innerText).filter(Boolean);
  // A label is a pattern, which has to match the whole of a button's.
  window.button = (label) =>
    [...document.querySelectorAll("button")].find((it) =>
      new RegExp(`^${label}$`).test(it.ariaLabel ?? it.textContent.trim()),
    );
  window.press = async (...labels) => {
    for (const label of labels) {
      await until(() => button(label));
      button(label).click();
      await pause();
    }
  };
  // Has the page play into a recording. Returns a function that gives the samples, if any were made.
  window.recordSound = (seconds, rate) => {
    let recorder;
    window.AudioContext = class extends OfflineAudioContext {
      constructor() {
        super(1, seconds * rate, rate);
        recorder = this;
      }
      get state() {
        return "running";
      }
    };
    return async () => [...((await recorder?.startRendering())?.getChannelData(0) ?? [])];
  };
  // Types homework as a tutor would, and returns its link.
  window.setHomework = async (title, text) => {
    await press("Set homework");
    for (const [selector, value] of [["input", title], ["textarea", text]]) {
      const field = document.querySelector(selector);
      field.value = value;
      field.dispatchEvent(new Event("input", { bubbles: true }));
    }

    await until(() => document.querySelector("input[readonly]"));
    return document.querySelector("input[readonly]").value;
  };
}

function serve(folder) {
  const types = { ".html": "text/html", ".js": "text/javascript", ".svg": "image/svg+xml" };
  return createServer((request, response) => {
    const file = join(folder, request.url === "/" ? "index.html" : request.url);
    try {
      const body = readFileSync(file);
      response.writeHead(200, { "content-type": types[extname(file)] ?? "text/plain" }).end(body);
    } catch {
      response.writeHead(404).end();
    }
  }).listen(0, "127.0.0.1");
}

// Starts Chromium, and returns it with a function that calls its DevTools protocol.
function launch(profile) {
  const program = process.env.CHROME_PATH || process.env.CHROME || "chromium";
  const flags = ["--headless", "--no-sandbox", "--remote-debugging-pipe"];
  const browser = spawn(program, [...flags, `--user-data-dir=${profile}`], {
    stdio: ["ignore", "ignore", "ignore", "pipe", "pipe"],
    env: { ...process.env, TMPDIR: profile },
    detached: true,
    timeout: 300_000,
  });

  const waiting = [];
  let unread = "";
  browser.stdio[4].on("data", (chunk) => {
    const messages = (unread + chunk).split("\0");
    unread = messages.pop();
    for (const message of messages.map((text) => JSON.parse(text))) waiting[message.id]?.(message);
  });
  browser.on("exit", () => waiting.forEach((answer) => answer({ error: "Chromium has gone" })));

  const call = (method, params, sessionId) =>
    new Promise((resolve, reject) => {
      const id = waiting.push(({ error, result }) => (error ? reject(error) : resolve(result))) - 1;
      browser.stdio[3].write(JSON.stringify({ id, method, params, sessionId }) + "\0");
    });
  return { browser, call };
}

// Calls `work` with `inNewTab(script, ...args)`, which opens the page and runs a function in it.
export async function withChromium(work) {
  const server = serve(process.env.SITE);
  await once(server, "listening");
  const url = `http://127.0.0.1:${server.address().port}/`;
  const profile = mkdtempSync(join(tmpdir(), "tone-ear-"));
  const { browser, call } = launch(profile);
  const exited = once(browser, "exit");

  async function inNewTab(script, ...args) {
    // Each tab has storage of its own, so it begins with a new student.
    const context = await call("Target.createBrowserContext");
    const { targetId } = await call("Target.createTarget", { url: "about:blank", ...context });
    const { sessionId } = await call("Target.attachToTarget", { targetId, flatten: true });
    await call("Page.navigate", { url }, sessionId);
    const expression = `(${addHelpers})(); (${script})(...${JSON.stringify(args)})`;
    const options = { expression, awaitPromise: true, returnByValue: true, userGesture: true };
    const { result, exceptionDetails } = await call("Runtime.evaluate", options, sessionId);
    assert(!exceptionDetails, result.description);
    await call("Target.disposeBrowserContext", context);
    return result.value;
  }

  try {
    await work(inNewTab);
  } finally {
    // Its helper processes have to end too, or they go on writing to the profile as it's removed.
    process.kill(-browser.pid, "SIGKILL");
    await exited;
    server.close();
    rmSync(profile, { recursive: true, force: true, maxRetries: 10 });
  }
}
