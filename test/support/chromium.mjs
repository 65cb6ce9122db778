// Opens the built site in Chromium, for the settings that Stet's test tabs can't turn on.
import { spawn } from "node:child_process";
import { once } from "node:events";
import { mkdtempSync, readFile, rmSync } from "node:fs";
import { createServer } from "node:http";
import { tmpdir } from "node:os";
import { extname, join } from "node:path";
import { setTimeout as sleep } from "node:timers/promises";

const types = { ".css": "text/css", ".html": "text/html", ".js": "text/javascript" };

function serve(request, response) {
  const path = request.url === "/" ? "/index.html" : request.url;
  readFile(join(process.env.SITE, path), (error, bytes) => {
    response.writeHead(error ? 404 : 200, { "content-type": types[extname(path)] ?? "text/plain" });
    response.end(bytes);
  });
}

// Returns a function that sends a DevTools command, and waits for its result.
function connect(browser) {
  const waiting = [];
  let unread = "";
  browser.stdio[4].setEncoding("utf8").on("data", (text) => {
    const messages = (unread + text).split("\0");
    unread = messages.pop();
    for (const message of messages.map((json) => JSON.parse(json))) waiting[message.id]?.(message);
  });

  return async (method, params, sessionId) => {
    const reply = await new Promise((resolve) => {
      const id = waiting.push(resolve) - 1;
      browser.stdio[3].write(`${JSON.stringify({ id, method, params, sessionId })}\0`);
    });
    if (reply.error) throw new Error(`${method}: ${reply.error.message}`);
    return reply.result;
  };
}

// Runs in the page. Gives each pixel of a PNG as a brightness from 0 to 1.
async function decode(base64) {
  const image = await createImageBitmap(new Blob([Uint8Array.from(atob(base64), (c) => c.charCodeAt())]));
  const pen = new OffscreenCanvas(image.width, image.height).getContext("2d");
  pen.drawImage(image, 0, 0);
  const { data } = pen.getImageData(0, 0, image.width, image.height);
  const brightness = (at) => (0.21 * data[at] + 0.72 * data[at + 1] + 0.07 * data[at + 2]) / 255;
  return Array.from({ length: data.length / 4 }, (_, pixel) => brightness(pixel * 4));
}

function pageOf(send) {
  const run = async (code, ...args) => {
    const expression = `(${code})(...${JSON.stringify(args)})`;
    const reply = await send("Runtime.evaluate", { expression, awaitPromise: true, returnByValue: true });
    if (reply.exceptionDetails) throw new Error(reply.result.description);
    return reply.result.value;
  };

  return {
    run,
    click: (label) => run((name) => document.querySelector(`[aria-label="${name}"]`).click(), label),
    async until(condition) {
      for (let tries = 0; !(await run(condition)); tries++) {
        if (tries > 1200) throw new Error(`this never became true: ${condition}`);
        await sleep(50);
      }
    },
    async pixels(selector) {
      const box = await run((css) => document.querySelector(css).getBoundingClientRect().toJSON(), selector);
      const { data } = await send("Page.captureScreenshot", { clip: { ...box, scale: 1 } });
      return run(decode, data);
    },
  };
}

// Gives `test` a new page that has these media features, such as { "forced-colors": "active" }.
export async function withPage(media, test) {
  const server = createServer(serve).listen(0, "127.0.0.1");
  const profile = mkdtempSync(join(tmpdir(), "swing-"));
  const flags = ["--headless", "--remote-debugging-pipe", "--window-size=1280,900", `--user-data-dir=${profile}`];

  // Chromium won't start its sandbox as root.
  if (process.getuid?.() === 0) flags.push("--no-sandbox");
  const browser = spawn(process.env.CHROME_PATH ?? process.env.CHROME ?? "chromium", flags, {
    stdio: ["ignore", "ignore", "ignore", "pipe", "pipe"],
    timeout: 240_000,
  });
  const exited = once(browser, "exit");
  const call = connect(browser);
  try {
    const { targetId } = await call("Target.createTarget", { url: "about:blank" });
    const { sessionId } = await call("Target.attachToTarget", { targetId, flatten: true });
    const send = (method, params) => call(method, params, sessionId);
    const features = Object.entries(media).map(([name, value]) => ({ name, value }));
    await send("Emulation.setEmulatedMedia", { features });
    await send("Page.navigate", { url: `http://127.0.0.1:${server.address().port}/` });
    const page = pageOf(send);
    await page.until(() => document.querySelector(".sign") !== null);
    await test(page);
  } finally {
    call("Browser.close");
    await exited;
    server.close();
    rmSync(profile, { recursive: true, force: true, maxRetries: 5 });
  }
}
