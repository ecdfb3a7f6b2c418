// Drives the built site in a real Chromium, for what a page test can't have the browser do.
import { spawn } from "node:child_process";
import { once } from "node:events";
import { mkdtemp, readFile, rm } from "node:fs/promises";
import { createServer } from "node:http";
import { tmpdir } from "node:os";
import { extname, join } from "node:path";
import { setTimeout as sleep } from "node:timers/promises";

const types = { ".html": "text/html", ".js": "text/javascript", ".svg": "image/svg+xml" };

export async function becomesTrue(seconds, condition) {
  const end = Date.now() + seconds * 1000;
  while (!(await condition())) {
    if (Date.now() > end) return false;
    await sleep(50);
  }
  return true;
}

async function serveSite() {
  const server = createServer(async (request, response) => {
    const path = new URL(request.url, "http://127.0.0.1").pathname.replace(/\/$/, "/index.html");
    const body = await readFile(join(process.env.SITE, path)).catch(() => null);
    response.writeHead(body ? 200 : 404, { "content-type": types[extname(path)] ?? "text/plain" });
    response.end(body);
  });
  await once(server.listen(0, "127.0.0.1"), "listening");
  return server;
}

// Gives a function that sends a DevTools command down the browser's pipe, and awaits its answer.
function connect(browser) {
  const waiting = new Map();
  let lastId = 0, unread = "";
  browser.stdio[4].setEncoding("utf8").on("data", (text) => {
    const messages = (unread + text).split("\0");
    unread = messages.pop();
    for (const message of messages.map((it) => JSON.parse(it))) waiting.get(message.id)?.(message);
  });
  return (method, params = {}, sessionId) =>
    new Promise((resolve, reject) => {
      waiting.set(++lastId, ({ error, result }) =>
        error ? reject(new Error(`${method}: ${error.message}`)) : resolve(result));
      browser.stdio[3].write(JSON.stringify({ id: lastId, method, params, sessionId }) + "\0");
    });
}

// Runs `steps` on a tab of a browser that has never seen the page.
export async function withTab(flags, steps) {
  const server = await serveSite();
  const profile = await mkdtemp(join(tmpdir(), "harvester-"));
  const browser = spawn(
    process.env.CHROME_PATH ?? "chromium",
    ["--headless", "--no-sandbox", "--remote-debugging-pipe", `--user-data-dir=${profile}`,
      "--window-size=1280,900", ...flags],
    { stdio: ["ignore", "ignore", "ignore", "pipe", "pipe"], timeout: 180_000 },
  );
  const exited = once(browser, "exit");
  const sendToBrowser = connect(browser);
  try {
    const { targetId } = await sendToBrowser("Target.createTarget", { url: "about:blank" });
    const { sessionId } = await sendToBrowser("Target.attachToTarget", { targetId, flatten: true });
    const send = (method, params) => sendToBrowser(method, params, sessionId);
    const evaluate = async (expression) => {
      const answer = await send("Runtime.evaluate", { expression, returnByValue: true, awaitPromise: true });
      if (answer.exceptionDetails) throw new Error(`${expression}: ${answer.result.description}`);
      return answer.result.value;
    };
    const drawn = () =>
      evaluate("new Promise(done => requestAnimationFrame(() => requestAnimationFrame(done)))");
    await steps({
      send,
      sendToBrowser,
      evaluate,
      async visit(path) {
        await send("Page.navigate", { url: `http://127.0.0.1:${server.address().port}${path}` });
        await becomesTrue(30, () => evaluate("!!document.querySelector('.hole')"));
        await drawn();
      },
      async click(name) {
        await evaluate(`[...document.querySelectorAll("button")]
          .find(it => (it.ariaLabel ?? it.innerText.trim()) == ${JSON.stringify(name)}).click()`);
        await drawn();
      },
    });
  } finally {
    sendToBrowser("Browser.close");
    await exited;
    server.close();
    await rm(profile, { recursive: true, force: true, maxRetries: 5 });
  }
}
