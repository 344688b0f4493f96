#!/usr/bin/env node
// Reads the built page's colors in a high-contrast theme, which a page test can't turn on.
import assert from "node:assert/strict";
import { spawn } from "node:child_process";
import { once } from "node:events";
import { mkdtempSync, readFile, rmSync } from "node:fs";
import { createServer } from "node:http";
import { tmpdir } from "node:os";
import { extname, join } from "node:path";

const tools = ["Stroke", "Comb", "Pin", "Squash", "Pen"];
const button = ":is(.actions, .toolbar, .winder) > button:enabled";
const allToRead = `h1, .gauge, .advice, .winder span, ${button}, ${button} svg`;
const types = { ".html": "text/html", ".css": "text/css", ".js": "text/javascript", ".wasm": "application/wasm" };

const server = createServer((request, response) => {
  const file = join(process.env.SITE, request.url === "/" ? "index.html" : request.url);
  readFile(file, (error, body) => {
    response.writeHead(error ? 404 : 200, { "content-type": types[extname(file)] ?? "text/plain" }).end(body);
  });
}).listen(0, "127.0.0.1");
await once(server, "listening");

const profile = mkdtempSync(join(tmpdir(), "flourish-"));
const flags = ["--headless", "--remote-debugging-pipe", `--user-data-dir=${profile}`, "--window-size=1280,800"];
if (process.env.STET_NO_BROWSER_SANDBOX) flags.push("--no-sandbox");
const chromium = spawn(process.env.CHROME_PATH ?? process.env.CHROME ?? "chromium", flags, {
  stdio: ["ignore", "ignore", "ignore", "pipe", "pipe"],
  timeout: 120_000,
});
const closed = once(chromium, "close");

// Chromium's commands and replies are JSON, and each ends with a zero byte.
const waiting = [];
let unread = "", sessionId;
chromium.stdio[4].on("data", chunk => {
  const messages = (unread + chunk).split("\0");
  unread = messages.pop();
  for (const message of messages.map(text => JSON.parse(text))) waiting[message.id]?.(message);
});

async function send(method, params) {
  const reply = new Promise(resolve => {
    chromium.stdio[3].write(JSON.stringify({ id: waiting.push(resolve) - 1, method, params, sessionId }) + "\0");
  });
  const { result, error } = await Promise.race([reply, closed.then(() => ({ error: "Chromium has gone" }))]);
  assert.ok(!error && !result.exceptionDetails, JSON.stringify(error ?? result));
  return result;
}

async function inPage(code, argument) {
  const expression = `(${code})(${JSON.stringify(argument)})`;
  return (await send("Runtime.evaluate", { expression, awaitPromise: true, returnByValue: true })).result.value;
}

// Waits until there's such an element and no color is still changing, and returns its middle.
function settledSpot(selector) {
  return inPage(async selector => {
    while (!document.querySelector(selector) || document.getAnimations().some(it => it instanceof CSSTransition)) {
      await new Promise(requestAnimationFrame);
    }

    const box = document.querySelector(selector).getBoundingClientRect();
    return { x: box.x + box.width / 2, y: box.y + box.height / 2 };
  }, selector);
}

const buttonOf = tool => `.toolbar button:nth-child(${tools.indexOf(tool) + 2})`;
const mouse = (type, spot) => send("Input.dispatchMouseEvent", { type, button: "left", clickCount: 1, ...spot });

async function choose(tool) {
  const spot = await settledSpot(`${buttonOf(tool)}:enabled`);
  await mouse("mousePressed", spot);
  await mouse("mouseReleased", spot);
  await settledSpot(`${buttonOf(tool)}[aria-pressed="true"]`);
}

async function setTheme(forcedColors, scheme) {
  const features = [{ name: "forced-colors", value: forcedColors }, { name: "prefers-color-scheme", value: scheme }];
  await send("Emulation.setEmulatedMedia", { features });
}

// The color of each element's words or icon, and the color behind that.
function colorsOf(selector) {
  return inPage(selector => {
    const over = (color, behind) => {
      const [red, green, blue, alpha = 1] = color.match(/[\d.]+/g).map(Number);
      return [red, green, blue].map((part, at) => part * alpha + behind[at] * (1 - alpha));
    };
    const groundOf = it => it ? over(getComputedStyle(it).backgroundColor, groundOf(it.parentElement)) : [255, 255, 255];
    return [...document.querySelectorAll(selector)].map(it => {
      const style = getComputedStyle(it), ground = groundOf(it), isIcon = it instanceof SVGElement;
      const ink = over(isIcon && style.stroke.startsWith("rgb") ? style.stroke : style.color, ground);
      return { name: isIcon ? `${it.parentElement.textContent}'s icon` : it.textContent, ink, ground };
    });
  }, selector);
}

// This is WCAG's ratio.
function contrast(...colors) {
  const linear = part => part <= 0.04045 ? part / 12.92 : ((part + 0.055) / 1.055) ** 2.4;
  const lights = colors.map(color => color.map(part => linear(part / 255)))
    .map(([red, green, blue]) => 0.2126 * red + 0.7152 * green + 0.0722 * blue + 0.05);
  return Math.max(...lights) / Math.min(...lights);
}

async function expectReadable(selector, count, when) {
  const found = await colorsOf(selector);
  assert.ok(found.length >= count, `${selector} wasn't found ${when}`);
  for (const { name, ink, ground } of found) {
    assert.ok(contrast(ink, ground) >= 4.5, `${name} has a contrast of ${contrast(ink, ground).toFixed(1)} ${when}`);
  }
}

try {
  const { targetId } = await send("Target.createTarget", { url: "about:blank" });
  ({ sessionId } = await send("Target.attachToTarget", { targetId, flatten: true }));
  await send("Page.navigate", { url: `http://127.0.0.1:${server.address().port}/` });

  for (const scheme of ["light", "dark"]) {
    await setTheme("active", scheme);
    for (const tool of tools) {
      await choose(tool);
      const when = `in ${scheme} forced colors, with ${tool} chosen`;
      await expectReadable(`${buttonOf(tool)}, ${buttonOf(tool)} svg`, 2, when);

      // Nor may anything else be faint, with the mouse on that tool or off it.
      await expectReadable(allToRead, 22, when);
      await mouse("mouseMoved", { x: 0, y: 0, button: "none" });
      await settledSpot(".desk");
      await expectReadable(allToRead, 22, when);

      const [chosen] = await colorsOf(buttonOf(tool));
      for (const other of await colorsOf(`.toolbar [aria-pressed="false"]`)) {
        assert.ok(contrast(chosen.ground, other.ground) >= 3, `${other.name} looks chosen too ${when}`);
      }
    }

    await setTheme("none", scheme);
    await choose("Comb");
    assert.deepEqual((await colorsOf(buttonOf("Comb")))[0].ink, [0xec, 0xc6, 0x75]);
  }
} finally {
  chromium.kill();
  await closed;
  server.close();
  rmSync(profile, { recursive: true, force: true, maxRetries: 5 });
}
