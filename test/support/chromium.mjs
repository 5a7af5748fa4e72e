// Serves a built site on the loopback address, and opens it in Chromium.
import { spawn } from "node:child_process";
import { once } from "node:events";
import { mkdtemp, readFile, rm } from "node:fs/promises";
import { createServer } from "node:http";
import { tmpdir } from "node:os";
import { join } from "node:path";

const timeLimitMs = 120_000;

async function serve(site) {
  const server = createServer(async (request, response) => {
    const { pathname } = new URL(request.url, "http://127.0.0.1");
    const file = pathname === "/" ? "index.html" : pathname;
    const body = await readFile(join(site, file)).catch(() => null);
    const type = file.endsWith(".js") ? "text/javascript" : "text/html";
    response.writeHead(body ? 200 : 404, { "content-type": `${type}; charset=utf-8` }).end(body);
  });
  await once(server.listen(0, "127.0.0.1"), "listening");
  return server;
}

// The DevTools protocol is JSON, with a zero byte after each message.
async function* messages(pipe) {
  let rest = "";
  for await (const chunk of pipe.setEncoding("utf8")) {
    const pieces = (rest + chunk).split("\0");
    rest = pieces.pop();
    yield* pieces.map((piece) => JSON.parse(piece));
  }
}

function connect(browser) {
  const incoming = messages(browser.stdio[4]);
  const received = [];
  let lastId = 0;

  async function receive(fits) {
    while (!received.some(fits)) {
      const { value, done } = await incoming.next();
      if (done) throw new Error("Chromium stopped, or ran out of time.");
      received.push(value);
    }
    return received.find(fits);
  }

  async function call(method, params, sessionId) {
    const id = ++lastId;
    browser.stdio[3].write(`${JSON.stringify({ id, method, params, sessionId })}\0`);
    const { result, error } = await receive((message) => message.id === id);
    const problem = error ?? result.exceptionDetails;
    if (problem) throw new Error(JSON.stringify(problem));
    return result;
  }

  return { call, receive };
}

// Runs `visit` inside the page, where it can see nothing of this script, and returns its result.
// `stored` has what the browser's local storage holds when the page opens.
export async function inPage(site, visit, stored = {}) {
  const server = await serve(site);
  const profile = await mkdtemp(join(tmpdir(), "questionnaire-"));
  const flags = ["--headless", "--remote-debugging-pipe", "--disable-background-networking"];
  // This is the setting by which `stet test` starts its own Chromium.
  if (process.env.STET_NO_BROWSER_SANDBOX === "1") flags.push("--no-sandbox");
  const browser = spawn(
    process.env.CHROME_PATH || "chromium",
    [...flags, `--user-data-dir=${profile}`],
    { stdio: ["ignore", "ignore", "ignore", "pipe", "pipe"], timeout: timeLimitMs },
  );
  const exited = once(browser, "exit");

  try {
    const { call, receive } = connect(browser);
    const { targetId } = await call("Target.createTarget", { url: "about:blank" });
    const { sessionId } = await call("Target.attachToTarget", { targetId, flatten: true });
    await call("Page.enable", {}, sessionId);
    const source = `Object.assign(localStorage, ${JSON.stringify(stored)})`;
    await call("Page.addScriptToEvaluateOnNewDocument", { source }, sessionId);
    await call("Page.navigate", { url: `http://127.0.0.1:${server.address().port}/` }, sessionId);
    await receive((message) => message.method === "Page.loadEventFired");
    const options = { expression: `(${visit})()`, awaitPromise: true, returnByValue: true };
    return (await call("Runtime.evaluate", options, sessionId)).result.value;
  } finally {
    browser.kill();
    await exited;
    server.close();
    await rm(profile, { recursive: true, force: true, maxRetries: 10 });
  }
}
