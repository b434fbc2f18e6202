# Reviews

## 2027-01-08, after links to carry on (07b17ab)

### Bugs

**1. On a phone 320 pixels wide, a player can't read the answer that they're typing.**

- **Input.** On a touch screen of 320 × 568, open `?fresh=1-1`, choose E, and tap 1, 5 and 4 on the keypad. Or open `?fresh=2-5`, choose the rim, and tap −, 1 and 5.
- **Right answer.** The field shows `154`, or `−15`. Bends have up to three digits, the page is meant to fit 320 pixels, and nothing else shows what's been typed.
- **What it did.** The field shows `1.`, or `−.`. Tapping 2 in place of the 5 also shows `1.`, so the mistake can't be seen. Check then says "E isn't 124." and saves a slip, which costs the star. The answer is too wide for the field at 334 pixels, and fits from 336. A clue such as `??1` is cut there too, as the last closing note said.

No other bug was found.

### For the owner to decide

Each was tried. README.md already gives the first four.

1. **An unreadable save hides all progress, with no notice.** With the save's last five characters cut off, a solved puzzle opened blank. The old text is kept, but a player can't get it back from the page. Should the page say so?
2. **An old link undoes starting over.** Open `?puzzle=1&with=2-1-2-7-6-3-10-0-0`, start over, fill D and E cleanly, open that link again, and finish. It's "Solved, with some help and 2 slips.", and nothing said that the link brought those back.
3. **A link adds to what a browser has,** though the ticket says that "the rest are blank". A slip or a hint already in that browser also costs the star of a clean link. Is that what you want?
4. **A hint needn't cost the star.** Take every hint, start over and retype the answers. Or copy a link first, take the hints, and finish in another browser. Both gave "no hints and no slips". One slip on each of two devices counts as one.
5. **The save's key is plain `progress`,** though the site can be put in any folder of a host. When another page of the same origin wrote that key, the puzzle's answers were gone, and a save here replaced that page's value in turn. Will it share a host?
6. **After a puzzle is picked on the shelf, typing goes nowhere** until a circle is chosen, and Enter opens the shelf again. After "Next puzzle", the answer's field has the focus.

### What was tried

All of it was on the built site, served from a subfolder, in Chromium.

- **Puzzles.** The book's 32 and 2,088 fresh ones, from all four chapters, were played to the end by their hints. A separate script checked each hint's equations and lines of working, the clues, and the true sizes and overlaps. In each puzzle, a link from a random step was opened with nothing saved, and gave the same board.
- **Addresses.** Huge, empty and badly escaped numbers, punctuation after a link, extra parameters, another puzzle's `with`, and one of 40,000 characters.
- **Links and saves.** Back and Forward through the browser's page cache, two tabs, a link over a begun or restarted puzzle, and storage that's full, blocked or cut short. A link copied over plain HTTP was pasted back.
- **Play.** Double presses, Back while the page asks about starting over, odd typed numbers, and phones from 320 to 844 pixels wide.
- **Claims.** In a scratch copy, two planted slips passed `stet prove`: checking every book save against puzzle 1's solution, and accepting a link with a wrong bend as an empty one. Clearing storage from another handler was refused.

## 2027-01-08, a second look (544bcc7)

### Bugs

**1. On ordinary phones, three of the keypad's digits don't respond, starting with the first puzzle's first answer.**

- **Input.** With nothing saved, on a touch screen of 390 × 664, 375 × 667 or 360 × 640, open `?puzzle=1`. Without scrolling, tap the middle of 1, then 0, then Check.
- **Right answer.** "Yes, D is 10." The keypad is a phone's only way to type.
- **What it did.** The disabled "Copy link to continue" shows on top of keys 1, 2 and 3, and taps there do nothing. At 390 × 664, the field got `0`, and the reply was "Look at the clue: D has 2 digits and ends in 0." The keys work once the page is scrolled clear, or a blank has been filled.
- **How widely.** It depends on the screen and the puzzle. Elsewhere the words lie on 6, 7 and 8, or on the answer's field. At 12 of 17 screen sizes, some book puzzle opened with keys covered. At 412 × 915, eleven did, such as puzzle 8.

**2. In high-contrast mode, the equation in use can't be read, even in a hint.**

- **Input.** Turn on forced colors, as Windows' contrast themes do. Here it was Chromium's emulation of `forced-colors: active`, both light and dark. Open `?puzzle=1`, and press Hint.
- **Right answer.** `6 + D = 2 × (−2 + 7 + 3)` can be read, as the rest of the page can. SPEC.md says that a hint shows its equations.
- **What it did.** In light, it's white on #fffdf8, so `+`, `=`, `2 ×` and the brackets vanish, and D nearly does. In dark, it's black on #1d1f27. That happens to whichever equation is colored in the drawing, so also to any that's pointed at. It depends on the theme: a dark one whose selected text is white got white letters.

**The last review's bug reaches wider phones if the text is enlarged.** With the browser's font size at 20 in place of 16, typing 154 in `?fresh=4-407` at 390 × 700 shows only the 4 and an edge of the 5. It doesn't fit at 360 or 412 either.

### For the owner to decide

1. **While zoomed in, the drawing doesn't follow the keyboard.** Tab goes to circles that are out of sight. And after dragging the drawing with a mouse, typing goes nowhere until a circle or the field is chosen again.
2. **A phone on its side can't show the drawing and the keypad together.** At 667 × 320, tapping a circle scrolls all but the drawing's bottom quarter out of sight. Should it have a layout of its own?

### What was tried

All of it was on the built site, in Chromium, with phones emulated. Nothing else was wrong.

- **Touch, mouse and keys.** What lies over the keypad as each book puzzle opens, at 17 sizes. Zooming, dragging and choosing a circle while zoomed, scrolling by the drawing, fast typing, hints on short screens, and double taps on Check and "Next puzzle".
- **Display.** Dark mode, forced colors, and font sizes of 20 and 24.
- **Three tabs.** 683 random moves, among answers, slips, hints, pins, starting over, the shelf, Back and reloads. After each, every tab's count of blanks or score matched a separate model.
- **Old saves and addresses.** Saves written by hand in the first format and with `is_solved`, one for a replaced puzzle, and addresses with `index.html`, a `#` or an empty `with`.
