// Serves the built site, and works it in Chromium through the DevTools protocol.
import { spawn } from "node:child_process";
import { once } from "node:events";
import { mkdtemp, readFile, rm } from "node:fs/promises";
import { createServer } from "node:http";
import { tmpdir } from "node:os";
import { extname, join } from "node:path";

const timeLimitMs = 90_000;
const contentTypes = { ".html": "text/html", ".js": "text/javascript", ".css": "text/css" };

async function serve(request, response) {
  const { pathname } = new URL(request.url, "http://127.0.0.1");
  const path = pathname === "/" ? "/index.html" : pathname;
  const folder = path === "/recorder.js" ? import.meta.dirname : process.env.SITE;
  const contents = await readFile(join(folder, path)).catch(() => null);
  response.writeHead(contents ? 200 : 404, { "content-type": contentTypes[extname(path)] ?? "" });
  response.end(contents);
}

function startChromium(profile) {
  const flags = ["--headless", "--disable-background-networking", `--user-data-dir=${profile}`];

  // Chromium has no sandbox for root, and won't start unless it's told so.
  if (process.getuid() === 0) flags.push("--no-sandbox");
  const program = process.env.CHROME_PATH ?? process.env.CHROME ?? "chromium";
  const stdio = ["ignore", "ignore", "ignore", "pipe", "pipe"];
  return spawn(program, [...flags, "--remote-debugging-pipe"], { stdio });
}

// Returns a function that sends a command and waits for its result. A zero byte ends each message.
function connect(chromium) {
  const waiting = [];
  let unfinished = "";
  chromium.stdio[4].setEncoding("utf8").on("data", (chunk) => {
    const messages = chunk.split("\0");
    messages[0] = unfinished + messages[0];
    unfinished = messages.pop();
    for (const { id, result, error } of messages.map((text) => JSON.parse(text))) {
      if (error) waiting[id].reject(new Error(error.message));
      else waiting[id]?.resolve(result);
    }
  });

  return (method, params, sessionId) => {
    const id = waiting.push(Promise.withResolvers()) - 1;
    chromium.stdio[3].write(`${JSON.stringify({ id, method, params, sessionId })}\0`);
    return waiting[id].promise;
  };
}

async function openTab(sendToBrowser, url, scripts) {
  const { targetId } = await sendToBrowser("Target.createTarget", { url: "about:blank" });
  const { sessionId } = await sendToBrowser("Target.attachToTarget", { targetId, flatten: true });
  const send = (method, params) => sendToBrowser(method, params, sessionId);

  // The function runs in the page, as if for a click, so it sees the page's names and not ours.
  async function run(work, ...args) {
    const expression = `(${work})(...${JSON.stringify(args)})`;
    const options = { awaitPromise: true, returnByValue: true, userGesture: true };
    const { result, exceptionDetails } = await send("Runtime.evaluate", { expression, ...options });
    if (exceptionDetails) throw new Error(exceptionDetails.exception.description);
    return result.value;
  }

  await send("Page.enable");
  for (const script of ["player.js", ...scripts]) {
    const source = await readFile(new URL(script, import.meta.url), "utf8");
    await send("Page.addScriptToEvaluateOnNewDocument", { source });
  }

  await send("Page.navigate", { url });
  await run(() => until(() => document.querySelector("main")).then(() => {}));
  return { send, run };
}

// `work` gets a function that opens a tab at an address, in a browser with nothing stored. The tab
// runs player.js ahead of the page's own script, and then any others that are named.
export async function inChromium(work) {
  const server = createServer(serve);
  await once(server.listen(0, "127.0.0.1"), "listening");
  const origin = `http://127.0.0.1:${server.address().port}`;
  const profile = await mkdtemp(join(tmpdir(), "jackalope-"));
  const chromium = startChromium(profile);
  const failure = Promise.withResolvers();
  const closed = new Promise((resolve) => chromium.on("close", resolve));
  chromium.on("error", failure.reject);
  closed.then(() => failure.reject(new Error("Chromium quit early")));
  const timer = setTimeout(() => failure.reject(new Error("the page took too long")), timeLimitMs);
  try {
    const send = connect(chromium);
    const open = (address, ...scripts) => openTab(send, origin + address, scripts);
    return await Promise.race([work(open), failure.promise]);
  } finally {
    clearTimeout(timer);
    chromium.kill();
    await closed;
    server.closeAllConnections();
    server.close();
    await rm(profile, { recursive: true, force: true, maxRetries: 10 });
  }
}
