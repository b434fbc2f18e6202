#!/usr/bin/env node
// From 320 pixels up, at font sizes of 16 to 20, the field shows all that's in it, and nothing
// scrolls sideways.
import { expectNone, withTab } from "./chromium.mjs";

// Runs in the page, and measures the clue, what's typed, and the widest that the keypad can type.
function findCutOff(width) {
  const faults = [];
  const field = document.querySelector("#bend");
  if (field) {
    const style = getComputedStyle(field);
    const room = field.clientWidth - parseFloat(style.paddingLeft) - parseFloat(style.paddingRight);
    const pen = new OffscreenCanvas(1, 1).getContext("2d");
    pen.font = `${style.fontSize} ${style.fontFamily}`;
    const widest = [..."0123456789−"].map((key) => key.repeat(field.maxLength));
    const cut = [field.placeholder, field.value, ...widest].find((it) => pen.measureText(it).width > room);
    if (cut) faults.push(`the field is too narrow for ${cut}`);
  }

  for (const button of document.querySelectorAll(".entry button")) {
    const { left, right } = button.getBoundingClientRect();
    if (left < 0 || right > width) faults.push(`${button.textContent} runs off the screen`);
  }

  if (document.documentElement.scrollWidth > width) faults.push("the page scrolls sideways");
  for (const element of document.querySelectorAll("body *")) {
    const canScroll = ["auto", "scroll"].includes(getComputedStyle(element).overflowX);
    if (canScroll && element.scrollWidth > element.clientWidth) {
      faults.push(`<${element.localName}> scrolls sideways`);
    }
  }

  return faults;
}

// Each is an address and what to press there. Fresh puzzle 4-407 has the most circles.
const scenes = [
  ["?fresh=1-1", "#circle-E"],
  ["?fresh=1-1", "#circle-E", "1", "5", "4"],
  ["?fresh=2-5", "#circle-R", "−", "1", "5"],
  ["?fresh=3-999", "#circle-R", "Check"],
  ["?fresh=4-407", "Hint", "Show the working", "Show the answer"],
  ["?puzzle=1&with=0-0-2-7-6-3-10-7-19"],
  ["?puzzle=1&with=0-0-2-7-6-3-10-7-19", "Puzzles"],
  ["?puzzle=1&with=0-0-2-7-6-3-10-0-0", "Start over"],
  ["?puzzle=1", "How to play"],
];

await withTab(async (tab) => {
  for (const [query, ...targets] of scenes) {
    await tab.visit(query);
    for (const target of targets) await tab.press(target);
    for (const fontSize of [16, 18, 20]) {
      // The layout changes at 56 times the font's size.
      for (const width of [320, 340, 360, 390, 412, 450, 500, 600, 56 * fontSize + 1, 1280]) {
        await tab.usePhone(width, 740, fontSize);
        const situation = `${[query, ...targets].join(" ")} at ${width}, font size ${fontSize}`;
        expectNone(situation, await tab.run(findCutOff, width));
      }
    }
  }
});
