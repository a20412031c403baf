// Serves the built site on the loopback address, and opens it in a headless Chromium.
import { spawn } from "node:child_process";
import { EventEmitter, once } from "node:events";
import { existsSync } from "node:fs";
import { mkdtemp, readFile, rm } from "node:fs/promises";
import { createServer } from "node:http";
import { tmpdir } from "node:os";
import { delimiter, extname, join } from "node:path";

const contentTypes = { ".html": "text/html", ".js": "text/javascript", ".svg": "image/svg+xml" };

export async function serve(folder) {
  const server = createServer(async (request, response) => {
    const { pathname } = new URL(request.url, "http://127.0.0.1");
    const file = join(folder, pathname === "/" ? "index.html" : pathname);
    if (!existsSync(file)) return response.writeHead(404).end();
    response.writeHead(200, { "content-type": contentTypes[extname(file)] ?? "text/plain" });
    response.end(await readFile(file));
  });

  await once(server.listen(0, "127.0.0.1"), "listening");
  return { address: `http://127.0.0.1:${server.address().port}`, close: () => server.close() };
}

function findChromium() {
  const onPath = process.env.PATH.split(delimiter).flatMap((folder) =>
    ["chromium", "chromium-browser", "google-chrome"].map((name) => join(folder, name)),
  );

  const found = process.env.CHROME ?? process.env.CHROME_PATH ?? onPath.find(existsSync);
  if (!found) throw new Error("This needs Chromium on the PATH.");
  return found;
}

export async function startChromium() {
  const program = findChromium();
  const profile = await mkdtemp(join(tmpdir(), "pans-"));
  const flags = ["--headless", "--remote-debugging-pipe", "--disable-background-networking"];

  // The sandbox is left on unless it's been turned off for Stet's own page tests.
  if (process.env.STET_NO_BROWSER_SANDBOX === "1") flags.push("--no-sandbox");
  const child = spawn(program, [...flags, `--user-data-dir=${profile}`], {
    stdio: ["ignore", "ignore", "ignore", "pipe", "pipe"],
    timeout: 300_000,
  });

  // Each DevTools message ends in a zero byte. It's a numbered reply, or else an event.
  const messages = new EventEmitter();
  let unread = "";
  child.stdio[4].setEncoding("utf8").on("data", (chunk) => {
    const parts = chunk.split("\0");
    parts[0] = unread + parts[0];
    unread = parts.pop();
    for (const message of parts.map((part) => JSON.parse(part))) {
      messages.emit(message.method ?? `reply ${message.id}`, message);
    }
  });

  const gone = new AbortController();
  const exited = once(child, "exit").then(() => gone.abort("Chromium has exited."));
  const next = async (name) => (await once(messages, name, { signal: gone.signal }))[0];

  let lastId = 0;
  async function send(method, params = {}, sessionId) {
    const id = ++lastId;
    child.stdio[3].write(JSON.stringify({ id, method, params, sessionId }) + "\0");
    const { error, result } = await next(`reply ${id}`);
    const failure = error?.message ?? result.exceptionDetails?.exception.description;
    if (failure) throw new Error(failure);
    return result;
  }

  return {
    // The tab has storage of its own, and runs `source` before any of the page's scripts.
    async openTab(url, source) {
      const { browserContextId } = await send("Target.createBrowserContext");
      const { targetId } = await send("Target.createTarget", { url: "", browserContextId });
      const { sessionId } = await send("Target.attachToTarget", { targetId, flatten: true });
      await send("Page.enable", {}, sessionId);
      await send("Page.addScriptToEvaluateOnNewDocument", { source }, sessionId);
      await Promise.all([next("Page.loadEventFired"), send("Page.navigate", { url }, sessionId)]);
      return {
        async run(expression) {
          const params = { expression, awaitPromise: true, returnByValue: true };
          return (await send("Runtime.evaluate", params, sessionId)).result.value;
        },
        close: () => send("Target.disposeBrowserContext", { browserContextId }),
      };
    },

    async close() {
      await Promise.allSettled([send("Browser.close"), exited]);
      await rm(profile, { recursive: true, force: true, maxRetries: 10 });
    },
  };
}
