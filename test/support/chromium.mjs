// Drives the built page in Chromium, for what page tests can't do or see.
import { spawn } from "node:child_process";
import { mkdtempSync, readFileSync, rmSync } from "node:fs";
import { createServer } from "node:http";
import { tmpdir } from "node:os";
import { join } from "node:path";
import { setTimeout as sleep } from "node:timers/promises";

export const samplePose = readFileSync("site/src/rules/sample_pose.txt", "utf8");
export const sampleEntry = readFileSync("site/src/rules/sample_skit.txt", "utf8");
export const sampleSkit = sampleEntry.split("~")[1];

// Runs `steps` with a fresh browser, and then closes it.
export async function withBrowser(flags, steps) {
  const server = createServer((request, response) => {
    const path = request.url === "/" ? "index.html" : request.url;
    try {
      const body = readFileSync(join(process.env.SITE, path));
      response.setHeader("content-type", path.endsWith(".js") ? "text/javascript" : "text/html");
      response.end(body);
    } catch {
      response.writeHead(404).end();
    }
  });
  await new Promise(resolve => server.listen(0, "127.0.0.1", resolve));

  const profile = mkdtempSync(join(tmpdir(), "eyebrows-"));
  const chromium = spawn(
    process.env.CHROME_PATH ?? "chromium",
    ["--headless", "--no-sandbox", "--remote-debugging-pipe", "--window-size=1280,1100",
      `--user-data-dir=${profile}`, ...flags],
    { stdio: ["ignore", "ignore", "ignore", "pipe", "pipe"] },
  );
  const exited = new Promise(resolve => chromium.on("exit", resolve));
  const deadline = setTimeout(() => chromium.kill("SIGKILL"), 240_000);
  const send = connect(chromium);
  const site = `http://127.0.0.1:${server.address().port}/`;
  try {
    await steps({ send, open: (code = "") => openTab(send, `${site}#${code}`) });
  } finally {
    send("Browser.close").catch(() => {});
    await exited;
    clearTimeout(deadline);
    server.close();
    rmSync(profile, { recursive: true, force: true, maxRetries: 10 });
  }
}

// Gives a function that sends a DevTools command, and waits for its answer.
function connect(chromium) {
  const waiting = new Map();
  let lastId = 0, unread = "";
  const gone = new Promise((_, reject) => chromium.on("exit", () => reject(new Error("no browser"))));
  chromium.stdio[3].on("error", () => {});
  chromium.stdio[4].setEncoding("utf8").on("data", text => {
    const messages = (unread + text).split("\0");
    unread = messages.pop();
    for (const { id, result, error } of messages.map(it => JSON.parse(it))) {
      if (error) waiting.get(id)?.reject(new Error(error.message));
      else waiting.get(id)?.resolve(result);
      waiting.delete(id);
    }
  });

  return (method, params = {}, sessionId) => new Promise((resolve, reject) => {
    gone.catch(reject);
    waiting.set(++lastId, { resolve, reject });
    chromium.stdio[3].write(`${JSON.stringify({ id: lastId, method, params, sessionId })}\0`);
  });
}

async function openTab(sendToBrowser, url) {
  const { targetId } = await sendToBrowser("Target.createTarget", { url });
  const { sessionId } = await sendToBrowser("Target.attachToTarget", { targetId, flatten: true });
  const tab = {
    send: (method, params) => sendToBrowser(method, params, sessionId),

    async evaluate(expression) {
      const { result, exceptionDetails } =
        await tab.send("Runtime.evaluate", { expression, awaitPromise: true, returnByValue: true });
      if (exceptionDetails) throw new Error(exceptionDetails.exception.description);
      return result.value;
    },

    texts: selector =>
      tab.evaluate(`[...document.querySelectorAll("${selector}")].map(it => it.textContent)`),

    // Clicks the first control whose label or text starts with `name`.
    click: name => tab.evaluate(`[...document.querySelectorAll("button")]
      .find(it => (it.ariaLabel ?? it.textContent).startsWith("${name}")).click()`),

    async setCaption(text) {
      await tab.evaluate(`document.querySelector("[aria-label=Caption]").select()`);
      await tab.send("Input.insertText", { text });
    },
  };

  await until("the page to load", async () => (await tab.texts("h1").catch(() => [])).length > 0);
  return tab;
}

export async function until(what, isSo, seconds = 60) {
  const end = Date.now() + 1000 * seconds;
  while (!(await isSo())) {
    if (Date.now() > end) throw new Error(`waited ${seconds} s for ${what}`);
    await sleep(50);
  }
}
