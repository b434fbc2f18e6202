# Reviews

## 2027-01-08, after links to carry on (07b17ab)

### Bugs

**1. On a phone 320 pixels wide, a player can't read the answer that they're typing.**

- **Input.** On a touch screen of 320 × 568, open `?fresh=1-1`, choose E, and tap 1, 5 and 4 on the keypad. Or open `?fresh=2-5`, choose the rim, and tap −, 1 and 5.
- **Right answer.** The field shows `154`, or `−15`. Bends have up to three digits, the page is meant to fit 320 pixels, and nothing else shows what's been typed.
- **What it did.** The field shows `1.`, or `−.`. Tapping 2 in place of the 5 also shows `1.`, so the mistake can't be seen. Check then says "E isn't 124." and saves a slip, which costs the star. The answer is too wide for the field at 334 pixels, and fits from 336. A clue such as `??1` is cut there too, as the last closing note said.

No other bug was found.

### For the owner to decide

Each was tried. README.md already gives the first four.

1. **An unreadable save hides all progress, with no notice.** With the save's last five characters cut off, a solved puzzle opened blank. The old text is kept, but a player can't get it back from the page. Should the page say so?
2. **An old link undoes starting over.** Open `?puzzle=1&with=2-1-2-7-6-3-10-0-0`, start over, fill D and E cleanly, open that link again, and finish. It's "Solved, with some help and 2 slips.", and nothing said that the link brought those back.
3. **A link adds to what a browser has,** though the ticket says that "the rest are blank". A slip or a hint already in that browser also costs the star of a clean link. Is that what you want?
4. **A hint needn't cost the star.** Take every hint, start over and retype the answers. Or copy a link first, take the hints, and finish in another browser. Both gave "no hints and no slips". One slip on each of two devices counts as one.
5. **The save's key is plain `progress`,** though the site can be put in any folder of a host. When another page of the same origin wrote that key, the puzzle's answers were gone, and a save here replaced that page's value in turn. Will it share a host?
6. **After a puzzle is picked on the shelf, typing goes nowhere** until a circle is chosen, and Enter opens the shelf again. After "Next puzzle", the answer's field has the focus.

### What was tried

All of it was on the built site, served from a subfolder, in Chromium.

- **Puzzles.** The book's 32 and 2,088 fresh ones, from all four chapters, were played to the end by their hints. A separate script checked each hint's equations and lines of working, the clues, and the true sizes and overlaps. In each puzzle, a link from a random step was opened with nothing saved, and gave the same board.
- **Addresses.** Huge, empty and badly escaped numbers, punctuation after a link, extra parameters, another puzzle's `with`, and one of 40,000 characters.
- **Links and saves.** Back and Forward through the browser's page cache, two tabs, a link over a begun or restarted puzzle, and storage that's full, blocked or cut short. A link copied over plain HTTP was pasted back.
- **Play.** Double presses, Back while the page asks about starting over, odd typed numbers, and phones from 320 to 844 pixels wide.
- **Claims.** In a scratch copy, two planted slips passed `stet prove`: checking every book save against puzzle 1's solution, and accepting a link with a wrong bend as an empty one. Clearing storage from another handler was refused.
