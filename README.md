# Numbers Between the Circles

A number puzzle on nested touching circles. Each circle has a *bend*, which is 1 divided by its radius. For any trio of touching circles, the pair that touch all three have bends that total twice the trio's sum:

    2 + 6 = 2 × (−1 + 2 + 3)

You get a sketch that isn't to scale, a few bends, and clues to the rest. Find them all, and the sketch relaxes into its true proportions, and its gaps fill with hundreds more circles.

## How to play

Choose a circle, type its bend and press Enter. ↑ and ↓ move between the blanks, and a touch screen gets a keypad.

- **Clues.** Each `?` hides one digit, so `??7` has three digits and ends in 7. A bend of one digit shows only `?`.
- **Equations.** The chosen circle's equations are listed beside the drawing. Point at one to see its circles, or pin it to keep it in view.
- **Hints** show the one or two equations for the next step, then the working, and then the answer. No line of working begins with a negative multiple of a blank, and its words say how to get the last line from those above it.
- **Stars.** A wrong answer is turned down at once, and counts as a slip if it fit the clue. No slips and no hints earns a star. Starting over clears all three.
- **Puzzles.** The book has 32, each from a different packing, in four chapters: one equation, last digits, two equations, and both together. `?puzzle=17` links to one. Progress is saved in the browser, and a link can take a puzzle to another.
- **The shelf** has a numbered tile for each, which shows its true picture once it's solved.
- **The focus** goes to the answer's field whenever a tile, "Fresh puzzle", "Next puzzle" or starting over leaves you in an unsolved puzzle. A dialog that's closed with nothing chosen gives it back to its button.
- **While zoomed in,** the drawing moves to show the label that Tab, ↑, ↓ or a right answer goes to, at the same zoom. It does so only if some of that label is outside the frame, behind a zoom button or scrolled off the screen. A click or a hint doesn't move it.

## Fresh puzzles

Each chapter also has fresh puzzles, numbered 1 to 999, which are played just as the book's are. A number means the same puzzle for everyone, on every visit.

- **What's in one.** It needs the techniques that its chapter names, and no other. It has three to five givens, and bends of at most three digits. Counting the rim, it has 9 to 12 circles in the first two chapters, and 11 to 16 in the last two.
- **What's fresh about it.** None uses one of the book's packings, or a multiple of one. No two of any ten in a row share a packing, even going round from 999 to 1. No two have the same set of bends with the same ones given.
- **Its address.** `?fresh=3-417` opens the third chapter's number 417. If the address also names a real book puzzle, that wins. One that names no real puzzle opens the book's first unsolved one, or else puzzle 1.
- **"Next puzzle"** opens the chapter's next unsolved fresh puzzle, going round from 999 to 1, and the page says so if none is left. In the book it stays in the book, and once all 32 are solved, "Fresh puzzle" takes its place.
- **"Fresh puzzle"** opens the chapter's lowest-numbered unsolved one, and is disabled if there's none. The shelf has that button for each chapter.
- **On the shelf,** a chapter counts its solved fresh puzzles and their stars, apart from the book's 32. Its eight highest-numbered that are started or solved get tiles. As in the book, it takes a right answer to start one.

## Carrying on elsewhere

An unsolved puzzle has a "Copy link to continue" button, which is disabled until a blank has been filled. If the browser won't copy, the page shows the address to copy by hand. That, or "Link copied.", goes once the link is out of date.

- **What travels.** The answers do, and so do the slips and whether a hint was taken, or changing device would win the star back. Pins and half-typed answers don't.
- **The address** is the puzzle's own, with `with` added, as in `?puzzle=1&with=0-0-2-7-6-3-10-0-0`. That's the count of slips, then 1 or 0 for a hint, and then each circle's bend without its sign, or 0 for a blank.
- **Opening it** saves all that, and says "Carried on from your link." The address becomes the ordinary one, with no extra step for Back.
- **It only adds to what that browser has.** A circle that's filled there stays filled, even if the link has it blank, since only starting over may lose an answer. A hint on either side counts, and so does the larger count of slips. A puzzle that's already solved there keeps its score and its star.
- **A bad link.** If `with` can't be read, is cut short, or has a number that isn't its circle's bend, none of it is saved. The page says "That link's answers couldn't be read.", and the address becomes the ordinary one. If the address names no real puzzle, `with` is dropped without a message.
- **Either message** stays until an answer is checked, the puzzle is started over or left, or the page is reloaded.

## Limits

- **Starting over gives the star back,** so a player can take every hint, start over and retype the answers.
- **A link is a snapshot.** Slips and hints that come after it was copied don't travel, and slips made separately on two devices aren't added together.
- **An old link brings its slips and hint back** after starting over.
- **Some circles in a sketch land near their true sizes,** though its pose doesn't depend on the bends. Given the rim's bend, a ruler and the clues get about three of the book's blanks in ten, but never a whole puzzle of it.
- **"Needs" means within steps of at most two equations.** Three equations at once finish puzzles 25 to 32 with no clue. A hint may take a short cut by last digits that the puzzle doesn't need, as puzzle 24's do.
- **Half-typed answers and pins aren't saved.** A half-typed answer goes on choosing another circle, and pins go on a reload or another puzzle.
- **An unreadable save is set aside without a notice.** One bad field hides every attempt, and play starts afresh. The next save moves the old text to the key `progress.unread`.
- **The save's key is plain `progress`,** so the site shouldn't share an origin with another page that uses it.
- **After the drawing is dragged, keys go to the drawing,** until a circle or the answer's field is chosen.
- **A phone on its side has to scroll** between the drawing and the keypad.

## The rules that it keeps

What's proved holds for any puzzle. What's only tested was tried on the cases that are named.

**Every bend is a whole number from a real packing.**
- Proved: The bends keep the rule of sums in every equation. The first four satisfy Descartes' theorem, which says when four circles can all touch, and so does each later circle with its trio. The rim is negative, and the rest are positive.
- Only tested: The circles touch, don't overlap, and end at their true sizes. That's tried on every puzzle at five points from sketch to truth, and with the gaps filled on the book and a sample of fresh ones. The sizes are read back from the page for the book and one fresh puzzle. The remainders that a solved puzzle lists are all that turn up.

**The equations are those in the drawing.**
- Proved: A circle's list has exactly the equations that it's in and that still have a blank.
- Only tested: In every sketch, the trios and pairs that touch are exactly the puzzle's equations, and other circles are clearly apart.

**Each step needs at most two linked equations.**
- Proved: Whichever blanks you've filled, there's a next step until none is left. It uses one or two equations, which force its answer from the known bends and the clues.
- Only tested: The hint shows those equations, and its working is true and reads as "How to play" says. That's checked in every position of the book and of a sample of fresh puzzles, and along four routes through every fresh one. On the page, hints are followed to the end of the book's 32 and three fresh ones.

**A puzzle has one answer.**
- Proved: No other numbers agree with all of the givens, the clues and the equations.
- Only tested: A clue such as `??7` is written correctly, for every bend of up to three digits.

**A circle takes its true bend, and nothing else.**
- Proved: A number is accepted exactly when it's the circle's bend, and it fills no other circle. Even a damaged save can't put a wrong number in a circle.
- Only tested: Reading the number from what's typed, and the reply's wording.

**The sketch doesn't reveal true sizes.**
- Proved: A blank's bend is never its label. While any blank is left, the sketch is chosen for drawing, and the puzzle doesn't count as solved.
- Only tested: Every sketch is legible, and differs from the truth. The page draws the sketch with only clues in its blanks, for the book and twelve fresh puzzles. The shelf pictures only solved puzzles.

**A star means no slips and no hints.**
- Proved: A puzzle has a star exactly when no blank is left and no slip or hint is saved. A slip is exactly a wrong number that fits the clue. Only starting over clears a slip or a hint.
- Only tested: Showing a hint saves it. Starting over clears a hint, its answer and any reply from other open tabs too.

**Progress isn't lost.**
- Proved: Answering, taking a hint, opening a link and starting over are the only things that write to storage. Each one's change touches no other puzzle, and only starting over removes anything. Starting over takes a yes in a dialog.
- Only tested: The page writes just that change, to the right puzzle. Saves outlast a reload. The book's 32 are still those in site/src/golden/book.txt, so old saves still fit them.

**A link carries a puzzle on.**
- Proved: A copied link reads back as the same filled circles, slips and hint, and no link can fill a circle wrongly. In an unsolved puzzle, opening it leaves exactly those circles filled that were filled on either side, with the larger count of slips and either side's hint. A solved puzzle's save doesn't change.
- Only tested: A link that's damaged, cut short or has a wrong bend is refused whole. The address names the right puzzle, and becomes the ordinary one with no step for Back. `with` is at most 100 digits and hyphens, in all 4,028 puzzles. The button, the clipboard and the messages work, and fit 320 pixels.

**The shelf and "Next puzzle" go by what's solved.**
- Proved: In the book, the next puzzle is an unsolved one. Among a chapter's fresh puzzles, it's the first unsolved one after this, going round. There's none only if all are solved. A chapter's counts of fresh puzzles and stars are right, and its tiles are the eight highest that are started or solved, in rising order.
- Only tested: The buttons open those puzzles, and the shelf fits 320 pixels.

**Each puzzle needs what its chapter names.**
- Proved: Nothing. A puzzle with every bend given would pass the proofs above.
- Only tested: A separate, plain solver finishes each of the 4,028 puzzles with its chapter's techniques, and is stuck without any one of them. Each has three to five givens.

**A fresh puzzle is fresh, and stays the same.**
- Proved: Nothing.
- Only tested: All 3,996 have the sizes, packings and sets of bends that "Fresh puzzles" describes. They still match the digests in fresh.tests, and the page's JavaScript takes the same answers for them. No packing changes if its sketch is out by a billionth. An address opens the puzzle that it names.

**A key that can be seen can be tapped, and an answer can be read before it's checked.**
- Proved: Nothing.
- Only tested: Nothing but a dialog or a tooltip lies over the keypad, the field, Check or Hint, however the page is scrolled. That's tried for the book's 32 on three phones, and for puzzle 1 on six screens with a hint, and with the notice that the browser won't save, which floats above the answer. The field has room for any five of the keypad's characters, and nothing scrolls sideways, at ten widths from 320 pixels up and font sizes of 16, 18 and 20.

**The page works by keyboard, and in high contrast.**
- Proved: Nothing.
- Only tested: The focus and a zoomed drawing move as "How to play" says. The drawing is tried in puzzle 30, on four screens. With Chromium's forced colors, light and dark, the text outside the drawing and the field has a contrast of at least 4.5, unless it's disabled, and the equation that's colored in the drawing stands out from the rest.

**Where the proofs stop.** These gaps apply to all of the rules.
- **The page.** That it gives the rules the right values, and draws what they answer, is only tested. The exceptions are the question before starting over, and what may write to storage.
- **Whether a book puzzle counts as solved.** Its save is compared with a stored solution, and it's only tested that this is the right puzzle's. Its star, its tile, "Next puzzle" and what a link does to it all depend on that. For a fresh puzzle that has a blank, it's proved.
- **The browser's storage.** Nothing proves that the browser keeps a save. One can be lost if the browser is killed soon after, or if two tabs save at the same moment. If the browser refuses to save, the page says so.
- **Crashes.** The proofs rule out wrong answers, but not a crash. A packing's first four bends, and that a fresh puzzle's givens are enough, are checked each time it's made. That every puzzle passes those checks is only tested.
- **Cheating.** Anyone can edit the slips and the hint in a save or a link.

**What "needs" means.** The solver may combine any two equations, or try all that the clues allow in any one. Someone who solves three equations at once can get through all of the book's last chapter without a clue.

**Speed** was measured by hand, and no test watches it. In Chromium with 200 fresh puzzles solved, the page and the shelf each opened in under 0.2 seconds, and an answer took about 20 ms, as it does with none. With all of them solved, the shelf took 0.4 seconds. With 12 answers saved for every one, a link opened in about 0.25 seconds.

## Working on it

It's written in Stet, whose pages are experimental. It has been tried only in Chromium. It needs Node 22.15 or later.

    stet run --watch                  # serves the page
    stet prove --thorough             # proves the claims
    stet test --thorough --scripts    # runs the tests, some of them in Chromium
    stet release                      # writes the site to site/dist

| In site/src | Files |
|-|-|
| The mathematics | packing, clue, steps, soundness, puzzle, layout, gasket |
| Choosing the puzzles | setter, book, fresh, catalog |
| The rules of play, and their wording | game, verdict, working, notation, progress, link |
| The page's state | play, unveiling, zooming |
| The views | app, board, picture, entry, equations, hint, sharing, finale, shelf, guide |

A page test can't set the browser's font size or force its colors, so the scripts in test/ drive Chromium themselves. They find it as `chromium` on the PATH, or by CHROME or CHROME_PATH.

Each of the book's puzzles is made from its seed when it's opened, so a change to the setter or to a seed can change the book, and a test then fails. To replace a puzzle on purpose, choose a packing that no fresh puzzle has, give it a new `save_key` below 1000 in book.stet, and update its line in golden/book.txt. Players then start it afresh, and their old attempt stays unused in the save. Puzzles 25 to 32 have been replaced once, because the first ones didn't need their clues.

A fresh puzzle is grown from its seed in the same way, but finding one that needs just the right techniques can take thousands of tries. So the search in search.tests was run once, and site/src/fresh.txt lists the seeds and givens that it chose. Don't run it again to replace them, since players' links and saves depend on that list. Few packings can need last digits, so the second chapter draws on fewer than 50 and the fourth on 24, where the others have about 140.

The page uses Stet's look, icons, dialogs, tooltips, notices and extra/zoomable. It leaves out widgets/shortcuts, since its few keys belong to one text field, and widgets/toasts, since a reply should stay beside the answer or the button that it's about. Only right answers go in, so there's nothing for extra/undo to take back.
