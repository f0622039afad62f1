// Plays the page in a tab of Chromium, and judges it by the pixels that a player would see.
import { setTimeout as sleep } from "node:timers/promises";

export const card = (name) => `#card-${(name.slice(1) - 1) * 6 + "ABCDEF".indexOf(name[0])}`;

// This is WCAG's ratio, from 1 for two like colors to 21 for black and white.
export function contrast(one, other) {
  const linear = (byte) => (byte <= 10 ? byte / 3294.6 : ((byte + 14.025) / 269.025) ** 2.4);
  const light = (rgb) => 0.05 + 0.2126 * linear(rgb >> 16) + 0.7152 * linear((rgb >> 8) & 255) + 0.0722 * linear(rgb & 255);
  return Math.max(light(one) / light(other), light(other) / light(one));
}

export class Screen {
  constructor(send, address) {
    Object.assign(this, { send, address });
  }

  // Calls a function in the page, where it has nothing of this file's but its arguments.
  async call(code, ...values) {
    const expression = `(${code})(...${JSON.stringify(values)})`;
    const answer = await this.send("Runtime.evaluate", { expression, returnByValue: true, awaitPromise: true });
    if (answer.exceptionDetails) throw Error(answer.exceptionDetails.exception.description);
    return answer.result.value;
  }

  // Opens river 7 with forced colors, and with any saved text that's given.
  async open(theme, width, height, saved) {
    const media = { "forced-colors": "active", "prefers-color-scheme": theme, "prefers-reduced-motion": "reduce" };
    await this.send("Emulation.setEmulatedMedia", { features: Object.entries(media).map(([name, value]) => ({ name, value })) });
    await this.send("Emulation.setDeviceMetricsOverride", { width, height, deviceScaleFactor: 2, mobile: false });
    await this.send("Page.enable");
    if (saved) await this.send("Page.addScriptToEvaluateOnNewDocument", { source: `localStorage.logbook = ${JSON.stringify(saved)}` });
    await this.send("Page.navigate", { url: `${this.address}/?river=7` });
    await this.waitFor("#haul");
  }

  async waitFor(selector) {
    for (let tries = 0; tries < 600; tries++) {
      if (await this.call((it) => document.querySelector(it) !== null, selector).catch(() => false)) return;
      await sleep(100);
    }
    throw Error(`There's no ${selector}.`);
  }

  box(selector) {
    return this.call((it) => document.querySelector(it).getBoundingClientRect().toJSON(), selector);
  }

  async click(selector) {
    await this.waitFor(selector);
    await this.call((it) => document.querySelector(it).click(), selector);
  }

  async pointAt(selector) {
    const { x, y, width } = await this.box(selector);
    await this.send("Input.dispatchMouseEvent", { type: "mouseMoved", x: x + width / 2, y: y + 10 });
  }

  focus(selector) {
    return this.call((it) => document.querySelector(it).focus({ focusVisible: true }), selector);
  }

  async haul() {
    await this.click("#haul");
    await this.waitFor("#haul[aria-disabled=true]");
    await this.waitFor("#haul:not([aria-disabled=true]), #verdict");
  }

  settle() {
    return this.call(async () => {
      for (let frame = 0; frame < 3; frame++) await new Promise(requestAnimationFrame);
      for (const animation of document.getAnimations()) animation.finish();
    });
  }

  // The color of each pixel in each of these places.
  async colors(places) {
    await this.settle();
    const { data } = await this.send("Page.captureScreenshot", { optimizeForSpeed: true });
    return (await this.call(readPixels, data, places)).map((list) => list.split(",").map(Number));
  }

  // Each piece of text in these elements that's in sight, with its contrast against what's behind it.
  async words(selector) {
    await this.settle();
    const found = await this.call(findWords, selector);
    return (await this.colors(found.map((it) => it.place))).map((colors, i) => {
      const paper = commonest(colors);
      return { text: found[i].text, contrast: Math.max(...[...new Set(colors)].map((ink) => contrast(ink, paper))) };
    });
  }
}

export function commonest(colors) {
  const counts = new Map();
  for (const color of colors) counts.set(color, (counts.get(color) ?? 0) + 1);
  return [...counts].reduce((best, next) => (next[1] > best[1] ? next : best))[0];
}

// This runs in the page. A place is the middle of a line, so that no border counts as ink.
function findWords(selector) {
  const found = [];
  const nodes = document.createTreeWalker(document.body, NodeFilter.SHOW_TEXT);
  while (nodes.nextNode()) {
    const { data: text, parentElement: parent } = nodes.currentNode;
    if (!/[\w?]/.test(text) || !parent.closest(selector)) continue;
    const range = document.createRange();
    range.selectNode(nodes.currentNode);
    for (const { left, top, right, bottom, width, height } of range.getClientRects()) {
      const place = { left, right, top: top + height / 4, bottom: bottom - height / 4 };
      const isOnTop = (y) => parent.contains(document.elementFromPoint(left + width / 2, y));
      const isInSight = parent.closest(".tip") || (isOnTop(place.top) && isOnTop(place.bottom));
      if (isInSight && width > 5) found.push({ text: text.trim(), place });
    }
  }
  return found;
}

// This runs in the page, which knows how to read a PNG.
async function readPixels(png, places) {
  const image = await createImageBitmap(new Blob([Uint8Array.from(atob(png), (it) => it.charCodeAt(0))]));
  const pen = new OffscreenCanvas(image.width, image.height).getContext("2d", { willReadFrequently: true });
  pen.drawImage(image, 0, 0);
  return places.map(({ left, top, right, bottom }) => {
    const { data } = pen.getImageData(...[left, top, right - left, bottom - top].map((it) => it * devicePixelRatio));
    return Array.from({ length: data.length / 4 }, (_, i) => (data[4 * i] << 16) | (data[4 * i + 1] << 8) | data[4 * i + 2]).join();
  });
}
