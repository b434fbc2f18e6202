#!/usr/bin/env node
// With forced colors on, the page can be read in a light theme and in a dark one.
import { expectNone, withTab } from "./chromium.mjs";

// Runs in the page, and compares each text's color with what a screenshot has behind it.
async function findUnreadable(screenshot) {
  const bytes = Uint8Array.from(atob(screenshot), (it) => it.charCodeAt(0));
  const picture = await createImageBitmap(new Blob([bytes]));
  const pen = new OffscreenCanvas(picture.width, picture.height).getContext("2d");
  pen.drawImage(picture, 0, 0);

  function commonestColor({ x, y, width, height }) {
    const { data } = pen.getImageData(x, y, width, height);
    const pixels = Array.from({ length: data.length / 4 }, (_, i) => [...data.slice(4 * i, 4 * i + 3)]);
    return [...Map.groupBy(pixels, String).values()].sort((a, b) => b.length - a.length)[0][0];
  }

  // These two are as WCAG defines them.
  function luminance(color) {
    const linear = (it) => (it <= 0.04045 ? it / 12.92 : ((it + 0.055) / 1.055) ** 2.4);
    const [red, green, blue] = color.map((it) => linear(it / 255));
    return 0.2126 * red + 0.7152 * green + 0.0722 * blue;
  }

  function contrast(...colors) {
    const levels = colors.map((it) => luminance(it) + 0.05);
    return Math.max(...levels) / Math.min(...levels);
  }

  const faults = [];
  function check(name, element, box) {
    if (!box?.width || element.closest(":disabled, [aria-disabled=true], svg")) return;
    const color = getComputedStyle(element).color.match(/[\d.]+/g).map(Number);
    const ratio = contrast(color, commonestColor(box));
    if (!(ratio >= 4.5)) faults.push(`"${name}" has a contrast of ${ratio.toFixed(1)}`);
  }

  const top = document.querySelector(":modal") ?? document.body;
  const texts = document.createTreeWalker(top, NodeFilter.SHOW_TEXT);
  for (let text; (text = texts.nextNode()); ) {
    const range = new Range();
    range.selectNode(text);
    if (text.data.trim()) check(text.data, text.parentElement, range.getClientRects()[0]);
  }

  for (const button of top.querySelectorAll("button.icon")) {
    check(button.ariaLabel, button, button.getBoundingClientRect());
  }

  const behind = (element) => commonestColor(element.getBoundingClientRect());
  for (const other of top.querySelectorAll(".equation:not([aria-current=true])")) {
    const traced = top.querySelector(".equation[aria-current=true]");
    if (contrast(behind(traced), behind(other)) < 3) {
      faults.push(`the equation in use looks like ${other.textContent}`);
    }
  }

  return faults;
}

// Each is an address and what to press there.
const scenes = [
  ["?puzzle=1", "Hint"],
  ...[1, 2, 3, 4].map((place) => ["?puzzle=2", `.line:nth-of-type(${place}) .equation`]),
  ["?puzzle=2", ".pin", "#circle-E", "Check"],
  ["?puzzle=17", "Hint", "Show the working", "Show the answer"],
  ["?puzzle=17", "Hint", ".equation + .equation"],
  ["?puzzle=1", "Puzzles"],
  ["?puzzle=1", "How to play"],
  ["?puzzle=1&with=0-0-2-7-6-3-10-0-0", "Puzzles"],
  ["?puzzle=1&with=0-0-2-7-6-3-10-0-0", "Start over"],
  ["?puzzle=1&with=0-0-2-7-6-3-10-7-19"],
  ["?puzzle=1&with=0-0-2-7-6-3-10-7-19", "Puzzles"],
];

await withTab(async (tab) => {
  async function check(situation, x, y) {
    await tab.send("Input.dispatchMouseEvent", { type: "mouseMoved", x, y });
    await tab.run(() => document.getAnimations().forEach((it) => it.finish()));
    const { data } = await tab.send("Page.captureScreenshot");
    expectNone(situation, await tab.run(findUnreadable, data));
  }

  // The window is tall enough for a screenshot to show the whole shelf.
  const size = { width: 1280, height: 1800, deviceScaleFactor: 1, mobile: false };
  await tab.send("Emulation.setDeviceMetricsOverride", size);
  for (const theme of ["light", "dark"]) {
    await tab.send("Emulation.setEmulatedMedia", {
      features: [
        { name: "forced-colors", value: "active" },
        { name: "prefers-color-scheme", value: theme },
      ],
    });

    for (const [query, ...targets] of scenes) {
      await tab.visit(query);
      for (const target of targets) await tab.press(target);
      const situation = `${[query, ...targets].join(" ")} in ${theme}`;
      const traced = await tab.run(() => {
        return document.querySelector(".equation[aria-current=true]")?.getBoundingClientRect().toJSON();
      });
      if (traced) await check(`${situation}, pointed at`, traced.x + 10, traced.y + 10);
      await check(situation, 0, 0);
    }
  }
});
