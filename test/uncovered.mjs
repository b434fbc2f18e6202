#!/usr/bin/env node
// Nothing lies over the keypad, the field, Check or Hint, however the page is scrolled.
import { expectNone, withTab } from "./chromium.mjs";

// Runs in the page. Tries points all over each control, from the top of the page to its end.
function findCovered() {
  // Something that lets taps through could still show over a key, so that counts too.
  for (const element of document.querySelectorAll("body *")) element.style.pointerEvents = "auto";

  const faults = new Set();
  const unseen = new Set(document.querySelectorAll(":is(.answer, .keypad) :is(input, button)"));
  const controls = [...unseen];
  if (controls.length !== 15) faults.add(`there are ${controls.length} controls`);
  const end = document.documentElement.scrollHeight - innerHeight;
  for (let top = 0; top < end + 16; top += 16) {
    scrollTo(0, top);
    for (const control of controls) {
      const { x, y, width, height } = control.getBoundingClientRect();
      for (const across of [0.15, 0.5, 0.85]) {
        for (const down of [0.15, 0.5, 0.85]) {
          const found = document.elementFromPoint(x + across * width, y + down * height);
          if (control.contains(found)) unseen.delete(control);
          else if (found) faults.add(`"${found.closest("button, p, div").textContent}" covers a control`);
        }
      }
    }
  }

  for (const control of unseen) faults.add(`${control.ariaLabel ?? control.textContent} can't be reached`);
  return [...faults];
}

function refuseToSave() {
  Storage.prototype.setItem = () => {
    throw new DOMException("It's full.", "QuotaExceededError");
  };
}

await withTab(async (tab) => {
  const check = async (situation) => expectNone(situation, await tab.run(findCovered));

  for (const [width, height] of [[320, 640], [390, 664], [412, 915]]) {
    await tab.usePhone(width, height, 16);
    for (let number = 1; number <= 32; number++) {
      await tab.visit(`?puzzle=${number}`);
      await check(`Puzzle ${number} at ${width} × ${height}`);
    }
  }

  const screens = [[320, 568], [320, 640], [390, 664], [412, 915], [667, 375], [1024, 768]];
  for (const [width, height] of screens) {
    for (const fontSize of [16, 20]) {
      await tab.usePhone(width, height, fontSize);
      for (const canSave of [true, false]) {
        await tab.visit("?puzzle=1");
        if (!canSave) await tab.run(refuseToSave);
        const situation = `${width} × ${height}, font size ${fontSize}${canSave ? "" : ", storage full"}`;
        for (const button of ["Zoom in", "Hint", "Show the working", "Show the answer", "Check"]) {
          await tab.press(button);
          await check(`${situation}, after ${button}`);
        }
      }
    }
  }
});
