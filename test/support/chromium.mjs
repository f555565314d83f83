// Opens the built site in Chromium with forced colors on, which Stet's own page tests can't do.
import { spawn } from "node:child_process";
import { once } from "node:events";
import fs from "node:fs";
import http from "node:http";
import os from "node:os";
import path from "node:path";

const types = { ".html": "text/html", ".js": "text/javascript", ".svg": "image/svg+xml" };
const density = 2;

function serve(request, response) {
  const file = path.join(process.env.SITE, request.url === "/" ? "index.html" : request.url);
  if (!fs.existsSync(file)) return response.writeHead(404).end();
  response.writeHead(200, { "content-type": types[path.extname(file)] }).end(fs.readFileSync(file));
}

// Gives a function that sends a DevTools command, and waits for its answer.
function connect(chromium) {
  const waiting = [];
  let unread = "";
  chromium.stdio[4].setEncoding("utf8").on("data", text => {
    const messages = (unread + text).split("\0");
    unread = messages.pop();
    for (const message of messages.map(JSON.parse)) waiting[message.id]?.(message);
  });

  return (method, params, sessionId) => new Promise((resolve, reject) => {
    const id = waiting.length;
    waiting.push(({ result, error }) => error ? reject(Error(error.message)) : resolve(result));
    chromium.stdio[3].write(JSON.stringify({ id, method, params, sessionId }) + "\0");
  });
}

// These two run in the page, which can decode a screenshot.
async function keepScreenshot(png) {
  const picture = new Image();
  picture.src = `data:image/png;base64,${png}`;
  await picture.decode();
  window.pen = new OffscreenCanvas(picture.width, picture.height).getContext("2d");
  pen.drawImage(picture, 0, 0);
}

function luminances(boxes, density) {
  const linear = byte => byte <= 10 ? byte / 3294.6 : ((byte / 255 + 0.055) / 1.055) ** 2.4;
  return boxes.map(({ x, y, width, height }) => {
    const { data } = pen.getImageData(x * density, y * density, width * density, height * density);
    const counts = new Map();
    for (let at = 0; at < data.length; at += 4) {
      const [red, green, blue] = [0, 1, 2].map(channel => linear(data[at + channel]));
      const luminance = 0.2126 * red + 0.7152 * green + 0.0722 * blue;
      counts.set(luminance, (counts.get(luminance) ?? 0) + 1);
    }

    return [...counts];
  });
}

async function openTab(command, url, scheme) {
  const { browserContextId } = await command("Target.createBrowserContext");
  const { targetId } = await command("Target.createTarget", { url: "about:blank", browserContextId });
  const { sessionId } = await command("Target.attachToTarget", { targetId, flatten: true });
  const send = (method, params) => command(method, params, sessionId);
  const media = {
    "forced-colors": "active", "prefers-color-scheme": scheme, "prefers-reduced-motion": "reduce",
  };
  await send("Emulation.setEmulatedMedia", {
    features: Object.entries(media).map(([name, value]) => ({ name, value })),
  });
  await send("Emulation.setDeviceMetricsOverride", {
    width: 1200, height: 760, deviceScaleFactor: density, mobile: false,
  });

  // Calls a function in the page.
  async function run(code, ...values) {
    const { result, exceptionDetails } = await send("Runtime.evaluate", {
      expression: `(${code})(...${JSON.stringify(values)})`, awaitPromise: true, returnByValue: true,
    });
    if (exceptionDetails) throw Error(exceptionDetails.exception.description);
    return result.value;
  }

  // Presses the button whose name starts so, once it's there, and waits for any fade to end.
  const click = name => run(async name => {
    const find = () => [...document.querySelectorAll("button")]
      .find(button => (button.ariaLabel ?? button.textContent).startsWith(name));
    while (!find()) await new Promise(requestAnimationFrame);
    find().click();
    await new Promise(resolve => setTimeout(resolve, 100));
    await Promise.allSettled(document.getAnimations().map(animation => animation.finished));
  }, name);

  async function screenshot() {
    const { data } = await send("Page.captureScreenshot", { optimizeForSpeed: true });
    await run(keepScreenshot, data);
  }

  // Gives each box's pixels in the last screenshot, as pairs of a luminance and how many have it.
  const look = boxes => run(luminances, boxes, density);

  await send("Page.navigate", { url });
  return { run, click, screenshot, look };
}

// Calls `check` with a fresh tab in a light contrast theme, and then in a dark one.
export async function inEachTheme(check) {
  const server = http.createServer(serve).listen(0, "127.0.0.1");
  await once(server, "listening");
  const url = `http://127.0.0.1:${server.address().port}/`;
  const profile = fs.mkdtempSync(path.join(os.tmpdir(), "contrast-"));
  const flags = ["--headless", "--remote-debugging-pipe", `--user-data-dir=${profile}`];

  // Chromium won't start its sandbox as root.
  if (process.getuid() === 0) flags.push("--no-sandbox");
  const chromium = spawn(process.env.CHROME_PATH ?? process.env.CHROME ?? "chromium", flags, {
    stdio: ["ignore", "ignore", "pipe", "pipe", "pipe"],
    timeout: 240_000,
  });

  // Its helpers share this pipe, so it closes only when none is left to write to the profile.
  chromium.stderr.resume();
  const closed = once(chromium, "close");
  const command = connect(chromium);
  const stopped = closed.then(() => Promise.reject(Error("Chromium stopped, or took too long")));
  try {
    for (const scheme of ["light", "dark"]) {
      const checked = openTab(command, url, scheme).then(tab => check(tab, scheme));
      await Promise.race([checked, stopped]);
    }
  } finally {
    chromium.kill();
    await closed;
    server.close();
    fs.rmSync(profile, { recursive: true });
  }
}
