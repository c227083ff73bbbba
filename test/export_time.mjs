#!/usr/bin/env node
// Times the built page in Chromium, which a page test can't do. Whatever the books, exporting
// everyone has to take about as long as loading them did, or less.
import { spawn } from "node:child_process";
import { once } from "node:events";
import fs from "node:fs";
import http from "node:http";
import os from "node:os";
import path from "node:path";

const header = "kind,book,page,date,name,sex,age,father,mother,spouse";
const men = "Jan Piet Kees Dirk Klaas Willem Hendrik Jacob".split(" ");
const women = "Anna Maria Eva Grietje Sara Lena Neeltje Aaltje".split(" ");
const surnames = "Smit Bos Kok Visser Bakker Dekker Mulder Boer".split(" ");

// The birth, marriage and death of 1,000 men. The fewer the names, the more pairs are waiting.
function families(names) {
  let seed = 1;
  const below = (limit) => (seed = (seed * 48271) % 2147483647) % limit;
  const someone = (given) => `${given[below(names)]} ${surnames[below(names)]}`;
  return Array.from({ length: 1000 }, (_, page) => {
    const [man, wife, year] = [someone(men), someone(women), 1750 + below(100)];
    const parents = `${someone(men)},${someone(women)}`;
    return [
      `birth,Births,${page},${year}-03-01,${man},m,,${parents},`,
      `marriage,Marriages,${page},${year + 25}-05-01,${man},m,25,${parents},${wife}`,
      `death,Deaths,${page},${year + 60}-06-01,${man},m,60,${parents},${wife}`,
    ];
  }).flat();
}

// This runs in the page.
async function loadAndExport(sheet) {
  async function find(selector, label = "") {
    for (;;) {
      const all = [...document.querySelectorAll(selector)];
      const found = all.find((it) => it.textContent.includes(label) && !it.disabled);
      if (found) return found;
      await new Promise((resume) => setTimeout(resume, 10));
    }
  }

  // The page ignores a press that comes just after another.
  async function timed(work) {
    await new Promise((resume) => setTimeout(resume, 1000));
    const start = performance.now();
    await work();
    return Math.round(performance.now() - start);
  }

  (await find("button", "Load transcriptions")).click();
  const box = await find("textarea");
  const loading = await timed(async () => {
    box.value = sheet;
    box.dispatchEvent(new Event("input", { bubbles: true }));
    (await find("button", "Open as new books")).click();
    await find(".progress");
  });

  const waiting = (await find(".progress dd")).textContent;
  (await find("a", "People")).click();
  const button = await find("button", "Export all life histories");
  const exporting = await timed(() => new Promise((done) => {
    URL.createObjectURL = () => (done(), "data:,");
    button.click();
  }));

  return { waiting, loading, exporting };
}

const types = { ".html": "text/html", ".css": "text/css", ".js": "text/javascript" };
const server = http.createServer((request, response) => {
  const name = path.extname(request.url) ? request.url : "index.html";
  fs.readFile(path.join(process.env.SITE, name), (error, body) => {
    response.writeHead(error ? 404 : 200, { "content-type": types[path.extname(name)] ?? "" });
    response.end(body);
  });
});
await once(server.listen(0, "127.0.0.1"), "listening");

// Chromium won't start as root with its sandbox on.
const profile = fs.mkdtempSync(path.join(os.tmpdir(), "export-time-"));
const flags = ["--headless", "--remote-debugging-pipe", `--user-data-dir=${profile}`];
if (process.getuid() === 0) flags.push("--no-sandbox");
const browser = spawn(process.env.CHROME_PATH ?? "chromium", flags, {
  stdio: ["ignore", "ignore", "ignore", "pipe", "pipe"],
  timeout: 300_000,
});

process.exitCode = 1;
browser.on("close", () => {
  server.close();
  fs.rm(profile, { recursive: true, maxRetries: 5 }, () => {});
});

const replies = [];
let unread = "";
browser.stdio[4].setEncoding("utf8").on("data", (text) => {
  const messages = (unread + text).split("\0");
  unread = messages.pop();
  for (const { id, result } of messages.map((it) => JSON.parse(it))) replies[id - 1]?.(result);
});

function send(method, params, sessionId) {
  return new Promise((reply) => {
    const id = replies.push(reply);
    browser.stdio[3].write(`${JSON.stringify({ id, method, params, sessionId })}\0`);
  });
}

async function isQuick(rows) {
  const { browserContextId } = await send("Target.createBrowserContext");
  await send("Browser.setDownloadBehavior", { behavior: "deny", browserContextId });
  const { targetId } = await send("Target.createTarget", { url: "about:blank", browserContextId });
  const { sessionId } = await send("Target.attachToTarget", { targetId, flatten: true });
  const url = `http://127.0.0.1:${server.address().port}/books`;
  await send("Page.navigate", { url }, sessionId);
  const expression = `(${loadAndExport})(${JSON.stringify([header, ...rows].join("\n"))})`;
  const options = { expression, awaitPromise: true, returnByValue: true };
  const { result } = await send("Runtime.evaluate", options, sessionId);
  await send("Target.disposeBrowserContext", { browserContextId });

  const { waiting, loading, exporting } = result.value;
  console.log(`${waiting} pairs waiting: loaded in ${loading} ms, exported in ${exporting} ms`);
  return exporting <= 1.5 * loading;
}

if ((await isQuick(families(8))) && (await isQuick(families(3)))) process.exitCode = 0;
browser.kill();
