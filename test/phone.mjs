// Opens the built site in Chromium, as a phone would, for the scripts beside this file. They check
// what a page test can't, such as a zoom that lasts after the fingers are lifted.
import { spawn } from "node:child_process";
import { once } from "node:events";
import { existsSync, mkdtempSync, readFileSync, rmSync } from "node:fs";
import { createServer } from "node:http";
import { tmpdir } from "node:os";
import { extname, join } from "node:path";
import { setTimeout as sleep } from "node:timers/promises";

const types = { ".html": "text/html", ".css": "text/css", ".js": "text/javascript" };

function serve(request, response) {
  const { pathname } = new URL(request.url, "http://127.0.0.1");
  const file = join(process.env.SITE, pathname === "/" ? "index.html" : pathname);
  if (!existsSync(file)) return response.writeHead(404).end();
  response.writeHead(200, { "content-type": types[extname(file)] ?? "" }).end(readFileSync(file));
}

// This runs in the page, which then gets frames only from `pass`, four to a second.
function holdFrames() {
  const waiting = new Map();
  let now = 0, lastId = 0;
  window.realFrame = requestAnimationFrame.bind(window);
  window.requestAnimationFrame = (callback) => (waiting.set(++lastId, callback), lastId);
  window.cancelAnimationFrame = (id) => waiting.delete(id);
  window.pass = async (seconds) => {
    for (let frame = 0; frame < 4 * seconds; frame++) {
      now += 250;
      const due = [...waiting.values()];
      waiting.clear();
      for (const callback of due) callback(now);
      await new Promise((resolve) => setTimeout(resolve));
    }
  };
}

// Speaks the DevTools protocol, over the two pipes that Chromium was started with.
function connect(chromium) {
  const calls = new Map();
  let unread = "", lastId = 0;
  chromium.stdio[4].setEncoding("utf8").on("data", (text) => {
    const messages = (unread + text).split("\0");
    unread = messages.pop();
    for (const message of messages.map((it) => JSON.parse(it))) calls.get(message.id)?.(message);
  });
  return async (method, params, sessionId) => {
    chromium.stdio[3].write(JSON.stringify({ id: ++lastId, method, params, sessionId }) + "\0");
    const { error, result } = await new Promise((resolve) => calls.set(lastId, resolve));
    if (error) throw new Error(`${method}: ${error.message}`);
    return result;
  };
}

class Phone {
  constructor(send, origin) {
    Object.assign(this, { send, origin });
  }

  // Calls `code` in the page.
  async run(code, ...values) {
    const { result, exceptionDetails } = await this.send("Runtime.evaluate", {
      expression: `(${code})(...${JSON.stringify(values)})`,
      awaitPromise: true,
      returnByValue: true,
    });
    if (exceptionDetails) throw new Error(result.description);
    return result.value;
  }

  resize(width, height) {
    const device = { width, height, deviceScaleFactor: 1, mobile: true };
    return this.send("Emulation.setDeviceMetricsOverride", device);
  }

  async visit(address) {
    await this.send("Page.navigate", { url: this.origin + address });
    while (!(await this.run(() => !!document.querySelector("canvas")))) await sleep(20);
    await this.wait(1);
  }

  wait(seconds) {
    return this.run((seconds) => pass(seconds), seconds);
  }

  // Lets the browser catch up with the page, whose own clock stands still.
  async settle() {
    for (let i = 0; i < 3; i++) await this.run(() => new Promise((resolve) => realFrame(resolve)));
  }

  // Each leg has its seconds, and the keys that are held for them.
  async fly(legs) {
    for (const [seconds, ...keys] of legs) {
      const send = (type, key) => this.send("Input.dispatchKeyEvent", { type, key, code: key });
      for (const key of keys) await send("keyDown", key);
      await this.wait(seconds);
      for (const key of keys) await send("keyUp", key);
    }
  }

  // A finger's place is in the screen's own pixels, however the page is zoomed.
  async touch(type, ...fingers) {
    const scale = await this.zoom();
    const touchPoints = fingers.map(([x, y], id) => ({ id, x: x / scale, y: y / scale }));
    await this.send("Input.dispatchTouchEvent", { type, touchPoints });
  }

  // Two fingers land on either side of a place, `from` pixels apart, and slide until they're `to`.
  async pinch(x, y, from, to) {
    const fingers = (apart) => [[x - apart / 2, y], [x + apart / 2, y]];
    await this.touch("touchStart", ...fingers(from));
    for (let i = 1; i <= 6; i++) {
      await this.touch("touchMove", ...fingers(from + ((to - from) * i) / 6));
    }

    await this.touch("touchEnd");
    await this.settle();
  }

  // Brings the first button with this label into view, and taps it.
  async tap(label, within = "body") {
    await this.settle();
    const place = await this.run(async (label, within) => {
      const button = [...document.querySelectorAll(`${within} button`)]
        .find((it) => (it.ariaLabel ?? it.textContent).includes(label));
      button.scrollIntoView({ block: "nearest", inline: "nearest" });
      await new Promise((resolve) => realFrame(resolve));
      const { x, y, width, height } = button.getBoundingClientRect();
      const { offsetLeft, offsetTop, scale } = visualViewport;
      return [(x + width / 2 - offsetLeft) * scale, (y + height / 2 - offsetTop) * scale];
    }, label, within);
    await this.touch("touchStart", place);
    await this.touch("touchEnd");
    await this.settle();
    await this.wait(1);
  }

  zoom() {
    return this.run(() => visualViewport.scale);
  }

  texts(selector) {
    return this.run((it) => [...document.querySelectorAll(it)].map((e) => e.textContent), selector);
  }
}

// The route that the page's tests fly too, in The Hello's garden 1.
export const route = [
  [13, "ArrowUp"],
  [1, "ArrowUp", "ArrowRight"],
  [4, "ArrowUp"],
  [1, "ArrowUp", "ArrowRight"],
  [4, "ArrowUp"],
];

export async function withPhone(use) {
  const server = createServer(serve).listen(0, "127.0.0.1");
  await once(server, "listening");
  const profile = mkdtempSync(join(tmpdir(), "phone-"));
  const flags = ["--headless", "--remote-debugging-pipe", `--user-data-dir=${profile}`];

  // With that cache on, simulated touches stop reaching the page once it has changed its address.
  flags.push("--disable-back-forward-cache");

  // Chromium won't start its sandbox as root.
  if (process.getuid() === 0) flags.push("--no-sandbox");
  const chromium = spawn(process.env.CHROME_PATH ?? "chromium", flags, {
    stdio: ["ignore", "ignore", "ignore", "pipe", "pipe"],
    timeout: 540_000,
  });
  const call = connect(chromium);
  const closed = once(chromium, "close");
  server.unref();
  try {
    const { targetId } = await call("Target.createTarget", { url: "about:blank" });
    const { sessionId } = await call("Target.attachToTarget", { targetId, flatten: true });
    const send = (method, params) => call(method, params, sessionId);
    await send("Page.enable");
    await send("Page.addScriptToEvaluateOnNewDocument", { source: `(${holdFrames})()` });
    await send("Emulation.setTouchEmulationEnabled", { enabled: true, maxTouchPoints: 5 });
    const phone = new Phone(send, `http://127.0.0.1:${server.address().port}`);
    await phone.resize(390, 700);
    await use(phone);
  } finally {
    call("Browser.close");
    await closed;
    rmSync(profile, { recursive: true, force: true, maxRetries: 5 });
  }
}
