// Shows a built site in Chromium, for what Stet's own page tests can't emulate or see.
import { spawn } from "node:child_process";
import { once } from "node:events";
import { mkdtempSync, rmSync } from "node:fs";
import { readFile } from "node:fs/promises";
import { createServer } from "node:http";
import { tmpdir } from "node:os";
import { extname, join } from "node:path";
import { setTimeout as sleep } from "node:timers/promises";
import { inflateSync } from "node:zlib";

const types = { ".html": "text/html", ".js": "text/javascript", ".svg": "image/svg+xml" };

// Calls `use` with a tab, in a browser of its own, and then closes both that and the site's server.
export async function withTab(site, use) {
  const server = createServer(async ({ url }, response) => {
    const file = join(site, url === "/" ? "index.html" : url);
    const body = await readFile(file).catch(() => null);
    response.writeHead(body ? 200 : 404, { "content-type": types[extname(file)] ?? "text/plain" }).end(body);
  });
  await once(server.listen(0, "127.0.0.1"), "listening");

  const profile = mkdtempSync(join(tmpdir(), "chromium-"));
  const flags = ["--headless", "--remote-debugging-pipe", "--disable-gpu", "--disable-lcd-text", `--user-data-dir=${profile}`];
  if (process.env.STET_NO_BROWSER_SANDBOX === "1") flags.push("--no-sandbox");
  const browser = spawn(process.env.CHROME_PATH ?? "chromium", flags, { stdio: ["ignore", "ignore", "ignore", "pipe", "pipe"] });
  const closed = once(browser, "close");
  const call = connect(browser.stdio[3], browser.stdio[4]);
  try {
    const { targetId } = await call("Target.createTarget", { url: "about:blank" });
    const { sessionId } = await call("Target.attachToTarget", { targetId, flatten: true });
    return await use(tabAt(`http://127.0.0.1:${server.address().port}/`, (method, params) => call(method, params, sessionId)));
  } finally {
    call("Browser.close");
    await closed;
    server.close();
    rmSync(profile, { recursive: true, force: true, maxRetries: 5 });
  }
}

function tabAt(origin, send) {
  // Calls a function in the page.
  async function run(code, ...args) {
    const expression = `(${code})(...${JSON.stringify(args)})`;
    const { result, exceptionDetails } = await send("Runtime.evaluate", { expression, awaitPromise: true, returnByValue: true });
    if (exceptionDetails) throw new Error(result.description);
    return result.value;
  }

  async function waitFor(selector) {
    for (const end = Date.now() + 60_000; Date.now() < end; await sleep(20)) {
      if (await run((it) => document.querySelector(it) !== null, selector)) return;
    }
    throw new Error(`nothing matches ${selector}`);
  }

  // Loads the page with these texts in its local storage. They're put there from the site's icon.
  async function open(stored) {
    await send("Page.navigate", { url: `${origin}egg.svg` });
    await waitFor("svg:root");
    await run((it) => void Object.assign(localStorage, it), stored);
    await send("Page.navigate", { url: origin });
    await waitFor("main");
  }

  // A picture of this part of the window.
  async function picture({ x, y, width, height }) {
    const { data } = await send("Page.captureScreenshot", { clip: { x, y, width, height, scale: 1 }, optimizeForSpeed: true });
    const colorAt = decode(Buffer.from(data, "base64"));
    return (across, down) => colorAt(across - x, down - y);
  }

  return { send, run, waitFor, open, picture };
}

// Chromium's protocol is JSON, with a zero byte after each message.
function connect(input, output) {
  const waiting = new Map();
  let unread = "", lastId = 0;
  output.setEncoding("utf8").on("data", (chunk) => {
    const messages = (unread + chunk).split("\0");
    unread = messages.pop();
    for (const message of messages.map((text) => JSON.parse(text))) waiting.get(message.id)?.(message);
  });
  return (method, params, sessionId) =>
    new Promise((resolve, reject) => {
      waiting.set(++lastId, ({ result, error }) => (error ? reject(new Error(`${method}: ${error.message}`)) : resolve(result)));
      input.write(JSON.stringify({ id: lastId, method, params, sessionId }) + "\0");
    });
}

// Reads a screenshot's PNG, and gives a function from a point to its color, as 0xRRGGBB.
function decode(png) {
  const width = png.readUInt32BE(16), step = png[25] === 6 ? 4 : 3, stride = 1 + width * step;
  const parts = [];
  for (let at = 8; at < png.length; at += 12 + png.readUInt32BE(at)) {
    if (png.toString("latin1", at + 4, at + 8) === "IDAT") parts.push(png.subarray(at + 8, at + 8 + png.readUInt32BE(at)));
  }

  // A picture that's optimized for speed has each row as it is, or as its change from the row above.
  const bytes = inflateSync(Buffer.concat(parts));
  for (let row = 0; row < bytes.length; row += stride) {
    if (bytes[row] !== 0 && bytes[row] !== 2) throw new Error(`can't read PNG filter ${bytes[row]}`);
    if (bytes[row] === 2 && row > 0) for (let at = row + 1; at < row + stride; at++) bytes[at] += bytes[at - stride];
  }
  return (x, y) => bytes.readUIntBE(y * stride + 1 + x * step, 3);
}
