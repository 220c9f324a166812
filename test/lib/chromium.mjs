// Opens the built site in Chromium, for what a page test can't do: force colors, read pixels and
// refuse the clipboard.
import { spawn, spawnSync } from "node:child_process";
import { once } from "node:events";
import { mkdtemp, readFile, rm } from "node:fs/promises";
import { createServer } from "node:http";
import { tmpdir } from "node:os";
import { extname, join } from "node:path";

const types = { ".html": "text/html", ".js": "text/javascript", ".css": "text/css" };

export const chromium = [
  process.env.CHROME_PATH, process.env.CHROME, "chromium", "chromium-browser", "google-chrome",
].find(name => name && spawnSync(name, ["--version"]).status === 0);

// Calls `use` with a tab, and then stops the browser and the server.
export async function withTab(use) {
  const server = createServer(async (request, response) => {
    const path = new URL(request.url, "http://localhost").pathname;
    const file = join(process.env.SITE, path === "/" ? "index.html" : path);
    const body = await readFile(file).catch(() => null);
    response.writeHead(body ? 200 : 404, { "content-type": types[extname(file)] ?? "text/plain" });
    response.end(body);
  });
  await once(server.listen(0, "127.0.0.1"), "listening");

  // Chromium has no sandbox for root. It's given nothing to load but this site.
  const profile = await mkdtemp(join(tmpdir(), "marta-"));
  const flags = ["--headless", "--remote-debugging-pipe", `--user-data-dir=${profile}`];
  if (process.getuid?.() === 0) flags.push("--no-sandbox");
  const browser = spawn(chromium, flags, { stdio: ["ignore", "ignore", "ignore", "pipe", "pipe"] });
  const exited = once(browser, "exit");
  const send = connect(browser);
  try {
    const { targetId } = await send("Target.createTarget", { url: "about:blank" });
    const { sessionId } = await send("Target.attachToTarget", { targetId, flatten: true });
    const address = `http://127.0.0.1:${server.address().port}/`;
    await use(new Tab((method, params) => send(method, params, sessionId), address));
  } finally {
    browser.kill();
    await exited;
    server.close();
    await rm(profile, { recursive: true, maxRetries: 10 });
  }
}

// The DevTools protocol, on a pipe, is JSON with a zero byte after each message.
function connect(browser) {
  const waiting = [];
  let unread = "";
  browser.stdio[4].setEncoding("utf8").on("data", text => {
    const messages = (unread + text).split("\0");
    unread = messages.pop();
    for (const reply of messages.map(it => JSON.parse(it))) waiting[reply.id]?.(reply);
  });
  return (method, params = {}, sessionId) => new Promise((resolve, reject) => {
    const id = waiting.length;
    waiting.push(({ result, error }) => error ? reject(new Error(error.message)) : resolve(result));
    browser.stdio[3].write(JSON.stringify({ id, method, params, sessionId }) + "\0");
  });
}

class Tab {
  constructor(send, address) { Object.assign(this, { send, address }); }

  // Runs a function in the page, with the rights that a player's click would give it.
  async run(code, ...values) {
    const { result, exceptionDetails } = await this.send("Runtime.evaluate", {
      expression: `(${code})(...${JSON.stringify(values)})`, awaitPromise: true, returnByValue: true,
      userGesture: true,
    });
    if (exceptionDetails) throw new Error(result.description);
    return result.value;
  }

  // Opens the page with this week saved. Motion is reduced, so that pictures of it keep still.
  async open(week, { width, height, scheme, isForced }) {
    await this.send("Emulation.setDeviceMetricsOverride", {
      width, height, deviceScaleFactor: 1, mobile: false,
    });
    await this.send("Emulation.setEmulatedMedia", { features: [
      { name: "forced-colors", value: isForced ? "active" : "none" },
      { name: "prefers-color-scheme", value: scheme },
      { name: "prefers-reduced-motion", value: "reduce" },
    ] });
    await this.load();
    await this.run(text => localStorage.setItem("week", text), JSON.stringify(week));
    await this.load();
  }

  async load() {
    await this.send("Page.navigate", { url: this.address });
    await this.run(async () => {
      while (!document.querySelector(".web")) await new Promise(requestAnimationFrame);
    });
  }

  // The setting is "granted" or "denied". Only a page that has the focus may copy at all.
  async setClipboardPermission(setting) {
    await this.send("Emulation.setFocusEmulationEnabled", { enabled: true });
    await this.send("Browser.setPermission", { permission: { name: "clipboard-write" }, setting });
  }

  // The box of each element that matches, in the page's order.
  boxes(selector) {
    return this.run(
      it => [...document.querySelectorAll(it)].map(found => found.getBoundingClientRect().toJSON()),
      selector,
    );
  }

  press(label) {
    return this.run(async words => {
      [...document.querySelectorAll("button")].find(it => it.innerText.trim() === words).click();
      await new Promise(requestAnimationFrame);
    }, label);
  }

  moveMouse(x, y) { return this.send("Input.dispatchMouseEvent", { type: "mouseMoved", x, y }); }

  // The brightness of each pixel, from 0 to 255, in a box and a margin round it.
  async picture(box, margin) {
    const { data } = await this.send("Page.captureScreenshot", { clip: {
      x: Math.round(box.x) - margin, y: Math.round(box.y) - margin, scale: 1,
      width: Math.round(box.width) + 2 * margin, height: Math.round(box.height) + 2 * margin,
    } });
    return this.run(async png => {
      const bytes = Uint8Array.from(atob(png), it => it.charCodeAt(0));
      const image = await createImageBitmap(new Blob([bytes]));
      const canvas = new OffscreenCanvas(image.width, image.height).getContext("2d");
      canvas.drawImage(image, 0, 0);
      const { data } = canvas.getImageData(0, 0, image.width, image.height);
      return Array.from({ length: data.length / 4 }, (_, at) =>
        Math.round(0.3 * data[4 * at] + 0.59 * data[4 * at + 1] + 0.11 * data[4 * at + 2]));
    }, data);
  }
}
