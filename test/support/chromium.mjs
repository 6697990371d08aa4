// Opens the built site in Chromium, for what a page test can't do: high contrast, a real printout,
// and the colours of pixels. It speaks the DevTools protocol over a pipe.
import { spawn } from "node:child_process";
import { once } from "node:events";
import fs from "node:fs";
import http from "node:http";
import os from "node:os";
import path from "node:path";
import { setTimeout as sleep } from "node:timers/promises";

const { SITE, CHROME, CHROME_PATH } = process.env;
const timeLimit = 300_000;

export async function withTab(work) {
  const server = http.createServer(serve).listen(0, "127.0.0.1");
  await once(server, "listening");
  const profile = fs.mkdtempSync(path.join(os.tmpdir(), "chromium-"));
  const chromium = spawn(
    CHROME ?? CHROME_PATH ?? "chromium",
    ["--headless", "--no-sandbox", "--hide-scrollbars", "--remote-debugging-pipe", `--user-data-dir=${profile}`],
    { stdio: ["ignore", "ignore", "ignore", "pipe", "pipe"], timeout: timeLimit },
  );
  const exited = once(chromium, "exit");
  const send = connect(chromium);
  try {
    const { targetId } = await send("Target.createTarget", { url: "about:blank" });
    const { sessionId } = await send("Target.attachToTarget", { targetId, flatten: true });
    await work(tabOf((method, params) => send(method, params, sessionId), server.address().port));
  } finally {
    send("Browser.close").catch(() => chromium.kill());
    await exited;
    server.close();
    fs.rmSync(profile, { recursive: true, force: true, maxRetries: 10 });
  }
}

function serve(request, response) {
  const { pathname } = new URL(request.url, "http://site");
  const file = path.join(SITE, pathname === "/" ? "index.html" : pathname);
  if (!fs.existsSync(file)) return response.writeHead(404).end();
  const type = file.endsWith(".js") ? "text/javascript" : "text/html";
  response.writeHead(200, { "content-type": type }).end(fs.readFileSync(file));
}

// Each message is JSON, and ends with a zero byte.
function connect(chromium) {
  const waiting = new Map();
  let [lastId, unread] = [0, ""];
  chromium.stdio[4].setEncoding("utf8").on("data", chunk => {
    const messages = (unread + chunk).split("\0");
    unread = messages.pop();
    for (const message of messages.map(text => JSON.parse(text))) waiting.get(message.id)?.(message);
  });
  chromium.on("exit", () => waiting.forEach(answer => answer({ error: { message: "Chromium has gone" } })));

  return (method, params, sessionId) => new Promise((resolve, reject) => {
    waiting.set(++lastId, ({ result, error }) => error ? reject(new Error(error.message)) : resolve(result));
    chromium.stdio[3].write(JSON.stringify({ id: lastId, method, params, sessionId }) + "\0");
  });
}

function tabOf(send, port) {
  // Calls a function in the page, where it sees nothing of this script but its arguments.
  async function run(fn, ...args) {
    const expression = `(${fn})(...${JSON.stringify(args)})`;
    const { result, exceptionDetails } =
      await send("Runtime.evaluate", { expression, awaitPromise: true, returnByValue: true });
    if (exceptionDetails) throw new Error(result.description);
    return result.value;
  }

  const settle = () => run(async () => {
    await new Promise(requestAnimationFrame);
    await Promise.allSettled(document.getAnimations().map(animation => animation.finished));
  });

  return {
    run,

    // The window is tall enough for the whole page.
    async visit(address) {
      await send("Emulation.setDeviceMetricsOverride", { width: 1440, height: 3000, deviceScaleFactor: 1, mobile: false });
      await run(() => document.body.replaceChildren());
      await send("Page.navigate", { url: `http://127.0.0.1:${port}${address}` });
      while (!await run(() => document.querySelector("main") !== null)) await sleep(50);
    },

    async click(label) {
      await run(label => {
        [...document.querySelectorAll("button, summary")].find(it => it.textContent.trim() === label).click();
      }, label);
      await settle();
    },

    async imitate({ media = "", scheme = "light", highContrast = false }) {
      const features = [
        { name: "prefers-color-scheme", value: scheme },
        { name: "forced-colors", value: highContrast ? "active" : "none" },
      ];
      await send("Emulation.setEmulatedMedia", { media, features });
      await settle();
    },

    // A PNG, in base64.
    screenshot: async () => (await send("Page.captureScreenshot")).data,

    // A PDF, with background graphics off.
    print: async () => Buffer.from((await send("Page.printToPDF")).data, "base64"),
  };
}
