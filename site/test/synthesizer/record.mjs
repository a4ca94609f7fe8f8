// Serves the built site with probe.js added, and opens it in Chromium to record one call and reply.
import { spawn } from "node:child_process";
import { once } from "node:events";
import { mkdtemp, readFile, rm } from "node:fs/promises";
import { createServer } from "node:http";
import { tmpdir } from "node:os";
import { extname, join } from "node:path";
import { buffer } from "node:stream/consumers";

const timeLimitMs = 90_000;
const contentTypes = { ".html": "text/html", ".js": "text/javascript", ".css": "text/css" };

async function contentsOf(path) {
  if (path === "/probe.js") return readFile(new URL("probe.js", import.meta.url));
  const file = await readFile(join(process.env.SITE, path));
  if (path !== "/index.html") return file;
  return String(file).replace("<head>", `<head><script src="/probe.js"></script>`);
}

async function answer(request, response, recording) {
  const { pathname } = new URL(request.url, "http://127.0.0.1");
  if (request.method === "POST") {
    const body = await buffer(request);
    if (pathname === "/heard") recording.resolve(new Float32Array(Uint8Array.from(body).buffer));
    else recording.reject(new Error(`the probe failed: ${body}`));
    return response.end();
  }

  const path = pathname === "/" ? "/index.html" : pathname;
  const contents = await contentsOf(path).catch(() => null);
  response.writeHead(contents ? 200 : 404, { "content-type": contentTypes[extname(path)] ?? "" });
  response.end(contents);
}

function openChromium(address, profile) {
  const flags = ["--headless", "--disable-background-networking", `--user-data-dir=${profile}`];

  // Chromium has no sandbox for root, and won't start unless it's told so.
  if (process.getuid() === 0) flags.push("--no-sandbox");
  const program = process.env.CHROME_PATH ?? process.env.CHROME ?? "chromium";
  return spawn(program, [...flags, address], { stdio: "ignore" });
}

// Returns the samples of the left and right channels.
export async function record(settings) {
  const recording = Promise.withResolvers();
  const server = createServer((request, response) => answer(request, response, recording));
  await once(server.listen(0, "127.0.0.1"), "listening");
  const profile = await mkdtemp(join(tmpdir(), "jackalope-"));
  const address = `http://127.0.0.1:${server.address().port}/?${new URLSearchParams(settings)}`;
  const chromium = openChromium(address, profile);
  const closed = new Promise((resolve) => chromium.on("close", resolve));
  chromium.on("error", recording.reject);
  closed.then(() => recording.reject(new Error("Chromium quit early")));
  const timer = setTimeout(() => recording.reject(new Error("nothing was heard")), timeLimitMs);
  try {
    const samples = await recording.promise;
    return [samples.subarray(0, samples.length / 2), samples.subarray(samples.length / 2)];
  } finally {
    clearTimeout(timer);
    chromium.kill();
    await closed;
    server.closeAllConnections();
    server.close();
    await rm(profile, { recursive: true, force: true, maxRetries: 10 });
  }
}
