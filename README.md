# Numbers Between the Circles

This web page is a number puzzle for anyone who enjoys arithmetic. It takes only sums, doubling and halving, and later a little algebra.

Circles are packed inside a rim, and each has a *bend*, which is 1 divided by its radius. The rim's bend counts as negative. For any *trio* of touching circles, the *pair* that touch all three have bends that total twice the trio's sum:

    2 + 6 = 2 × (−1 + 2 + 3)

You get a sketch that isn't to scale, a few given bends, and clues to the rest. When you've found them all, the sketch relaxes into its true proportions, and its gaps fill with hundreds more circles.

## Start the page and solve puzzle 1

You need the toolchain of the Stet language, and Node 22.15 or later. Run this in the project's folder, and then open <http://127.0.0.1:8080/?puzzle=1>.

    stet run --watch

The rim R is −2, and circles A, B and C are 7, 6 and 3. There are three blanks to find, and D is already chosen.

1. The page lists `6 + D = 2 × (−2 + 7 + 3)`. The right side is 16, so type `10` and press Enter.
2. It moves on to E, with `7 + E = 2 × (−2 + 6 + 3)`. Type `7` and press Enter.
3. The last is F, with `3 + F = 2 × (−2 + 7 + 6)`. Type `19` and press Enter.

The page says "Solved, with no hints and no slips.", and shows a star.

## The rules and their limits

### Playing

Choose a circle, type its bend and press Enter. ↑ and ↓ move between the blanks, and a touch screen gets a keypad.

- **Clues.** Each `?` hides one digit, so `??7` has three digits and ends in 7. A bend of one digit shows only `?`.
- **Equations.** The chosen circle's equations are listed beside the drawing. Point at one to see its circles, or pin it to keep it in view.
- **Hints** show the one or two equations for the next step, then the working, and then the answer. No line of working begins with a negative multiple of a blank, and its words say how to get the last line from those above it.
- **Stars.** A wrong answer is turned down at once, and counts as a *slip* if it fit the clue. Solving a puzzle with no slips and no hints earns a star.
- **Starting over** asks first, and then clears the puzzle's answers, slips, hints and star. So a player can take every hint, start over, and retype the answers for a star.
- **The sketch** is posed without regard to the bends, but some circles land near their true sizes. Given the rim's bend, a ruler and the clues get about three of the book's blanks in ten, but never a whole puzzle of it.

### The puzzles

There are four chapters: one equation, last digits, two equations, and both together. Every puzzle has three to five givens, and needs the techniques that its chapter names and no other.

"Needs" is judged by a player who may combine any two equations, or try all that the clues allow in any one. Someone who solves three equations at once can finish puzzles 25 to 32 with no clue. A hint may take a short cut by last digits that the puzzle doesn't need, as puzzle 24's do.

- **The book** has 32 puzzles, each from a different packing.
- **Fresh puzzles** are numbered 1 to 999 in each chapter, and are played just as the book's are. A number means the same puzzle for everyone, on every visit. Their bends have at most three digits. Counting the rim, they have 9 to 12 circles in the first two chapters, and 11 to 16 in the last two.
- **No fresh puzzle repeats another.** None uses one of the book's packings, or a multiple of one. No two of any ten in a row share a packing, even going round from 999 to 1. No two have the same set of bends with the same ones given.

### Choosing a puzzle

- **Addresses.** `?puzzle=17` opens the book's puzzle 17, and `?fresh=3-417` opens the third chapter's fresh puzzle 417. If an address names a real one of each, the book's wins. If it names no real puzzle, it opens the book's first unsolved one, or else puzzle 1.
- **"Next puzzle"** opens the next unsolved one in the book, or among the chapter's fresh puzzles, going round from the last to 1. The page says so if none is left, and in the book it then offers "Fresh puzzle".
- **"Fresh puzzle"** opens the chapter's lowest-numbered unsolved one, and is disabled if there's none.
- **The shelf,** behind the "Puzzles" button, has a numbered tile for each of the book's puzzles, and a tile shows its true picture once it's solved. Each chapter has a "Fresh puzzle" button, and counts its solved fresh puzzles and their stars apart from the book's 32. Its eight highest-numbered fresh puzzles that are started or solved get tiles. It takes a right answer to start any puzzle.

### Saving

- Answers, slips and hints are saved in the browser. If it refuses to save, the page says so. A save can be lost if the browser is killed soon after, or if two tabs save at the same moment.
- Half-typed answers and pins aren't saved. A half-typed answer goes on choosing another circle, and pins go on a reload or another puzzle.
- An unreadable save is set aside without a message. One bad field hides every attempt, and play starts afresh. The next save moves the old text to the key `progress.unread`.
- The save's key is plain `progress`, so the site shouldn't share an origin with another page that uses it.

### Links to carry on elsewhere

An unsolved puzzle has a "Copy link to continue" button, which is disabled until a blank has been filled. If the browser won't copy, the page shows the address to copy by hand. That, or "Link copied.", goes once the link is out of date.

- **A link is a snapshot** of the answers, the slips and whether a hint was taken, so that changing device doesn't win the star back. Pins, half-typed answers and anything that happens after it was copied don't travel.
- **Its address** is the puzzle's own with `with` added, as in `?puzzle=1&with=0-0-2-7-6-3-10-0-0`. That's the count of slips, then 1 or 0 for a hint, and then each circle's bend without its sign, or 0 for a blank. It's at most 100 digits and hyphens.
- **Opening it only adds to what that browser has,** and the page says "Carried on from your link." A circle is filled if it was on either side, and a hint on either side counts. The larger count of slips is kept, so slips made separately on two devices aren't added together. An old link brings its slips and hint back after starting over. A puzzle that's already solved there keeps its score and its star.
- **A bad link saves nothing.** If `with` can't be read, is cut short, or has a number that isn't its circle's bend, the page says "That link's answers couldn't be read." If the address names no real puzzle, `with` is dropped without a message.
- **Afterward,** the address becomes the ordinary one, with no extra step for Back. Either message stays until an answer is checked, the puzzle is started over or left, or the page is reloaded.

### The keyboard and the screen

- The focus goes to the answer's field whenever a tile, "Fresh puzzle", "Next puzzle" or starting over leaves you in an unsolved puzzle. A dialog that's closed with nothing chosen gives it back to its button.
- A zoomed drawing moves to show the label that Tab, ↑, ↓ or a right answer goes to, at the same zoom. It does so only if some of that label is outside the frame, behind a zoom button or scrolled off the screen. A click or a hint doesn't move it.
- After the drawing is dragged, keys go to the drawing, until a circle or the answer's field is chosen.
- Nothing but a dialog or a tooltip lies over the keypad, the field, Check or Hint, however the page is scrolled. The notice that the browser won't save floats above the answer.
- From 320 pixels wide, nothing scrolls sideways, and the field has room for any five of the keypad's characters. A phone on its side has to scroll between the drawing and the keypad.
- With forced colors, the text outside the drawing and the field has a contrast of at least 4.5, unless it's disabled. The equation that's colored in the drawing stands out from the rest.

## What is proved, and what is only tested

What's proved holds for any puzzle. What's only tested was tried on the cases that are named, and "every puzzle" there means all 4,028.

**Every bend is a whole number from a real packing.** It's proved that the rim is negative, the rest are positive, and the bends keep the rule of sums in every equation. The first four satisfy Descartes' theorem, which says when four circles can all touch, and so does each later circle with its trio.

It's only tested that the drawn circles touch, don't overlap, and end at their true sizes. That's tried on every puzzle at five points from sketch to truth, and with the gaps filled on the book and a sample of fresh ones. The sizes are read back from the page for the book and one fresh puzzle. Tests also show that the remainders which a solved puzzle lists are all that turn up.

**The equations are those in the drawing.** It's proved that a circle's list has exactly the equations that it's in and that still have a blank. It's only tested that the trios and pairs that touch in every sketch are exactly the puzzle's equations, and that other circles are clearly apart.

**Each step needs at most two linked equations.** It's proved that whichever blanks you've filled, there's a next step until none is left. Its one or two equations force its answer from the known bends and the clues.

It's only tested that the hint shows those equations, and that its working is true and follows its words. That's tried in every position of the book and of a sample of fresh puzzles, and along four routes through every fresh one. On the page, hints are followed to the end of the book and of three fresh puzzles.

**A puzzle has one answer, and a circle takes nothing else.** It's proved that no other numbers agree with the givens, the clues and the equations. A number is accepted exactly when it's the circle's bend, and it fills no other circle. Even a damaged save can't put a wrong number in a circle. Reading what's typed, wording the reply, and writing the clue for each bend of up to three digits are only tested.

**The sketch doesn't reveal true sizes.** It's proved that a blank's bend is never its label. While any blank is left, the sketch is chosen for drawing, and the puzzle doesn't count as solved. It's only tested that every sketch is legible and differs from the truth, and that the shelf pictures only solved puzzles. The page's sketch and clues are read back for the book and twelve fresh puzzles.

**Stars are earned.** The rules for a slip and for a star are proved. It's only tested that showing a hint saves it, and that starting over clears a hint, its answer and any reply from other open tabs too.

**Progress isn't lost.** It's proved that only answering, taking a hint, opening a link and starting over write to storage, and that each one's change touches no other puzzle. Only starting over removes an answer, a slip or a hint, and it takes a yes in a dialog. It's only tested that the page writes just that change to the right puzzle, and that saves outlast a reload.

**A link carries a puzzle on.** It's proved that a copied link reads back as the same filled circles, slips and hint, and that no link can fill a circle wrongly. How it adds to a save, and that it leaves a solved puzzle alone, are proved too. Refusing a bad link, the address, the button, the clipboard and the messages are only tested, as is the length of every puzzle's longest link.

**The shelf and "Next puzzle" go by what's solved.** It's proved that the next puzzle, in the book or among fresh ones, is the first unsolved one going round, and that there's none only if all are solved. A chapter's counts of fresh puzzles and stars are proved right, and so are its fresh tiles and their rising order. It's only tested that an address or a button opens the puzzle that it should.

**The choice of puzzles is only tested.** A puzzle with every bend given would pass the proofs above. So a separate, plain solver finishes every puzzle with its chapter's techniques, and is stuck without any one of them. Tests also check each one's givens, size and packing, and that none is a repeat. The book still matches site/src/golden/book.txt, and the fresh puzzles match the digests in fresh.tests, so old saves and links still fit. The page's JavaScript takes the same answers, and no fresh packing changes if its sketch is out by a billionth.

**The keyboard and the screen are only tested,** and only in Chromium. The zoom is tried in puzzle 30 on four screens. What lies over the keypad is tried for the book on three phones, and for puzzle 1 on six screens with a hint and with storage refused. The field is tried at ten widths and font sizes of 16, 18 and 20, and the shelf and a link's controls at 320 pixels. Forced colors are tried in light and dark.

**Speed was measured by hand,** and no test watches it. In Chromium with 200 fresh puzzles solved, the page and the shelf each opened in under 0.2 seconds, and an answer took about 20 ms, as it does with none. With all of them solved, the shelf took 0.4 seconds. With 12 answers saved for every one, a link opened in about 0.25 seconds.

### Where the proofs stop

- It's only tested that the page gives the rules the right values, and draws what they answer. The exceptions are the question before starting over, and what may write to storage.
- A book puzzle's save is compared with a stored solution, and it's only tested that this is the right puzzle's. Its star, its tile, "Next puzzle" and what a link does to it all depend on that. For a fresh puzzle that has a blank, it's proved.
- Nothing proves that the browser keeps a save, and anyone can edit the slips and the hint in a save or a link.
- The proofs rule out wrong answers, but not a crash. A packing's first four bends, and that a fresh puzzle's givens are enough, are checked each time it's made. That every puzzle passes those checks is only tested.

## Working on it

Stet's pages are experimental. These commands check the page and release it.

    stet prove --thorough             # proves the claims
    stet test --thorough --scripts    # runs the tests, some of them in Chromium
    stet release                      # writes the site to site/dist

| In site/src | Files |
|-|-|
| The mathematics | packing, clue, steps, soundness, puzzle, layout, gasket |
| Making and naming the puzzles | chapter, streams, setter, book, fresh, catalog |
| The rules of play, and their wording | game, verdict, working, notation |
| Saves, and what follows from them | attempt, progress, standing, next_puzzle, tally |
| Addresses and links | address, link |
| The page's state | saving, play, typing, hinting, pins, tracing, link_message, unveiling |
| What changes that state | moves, navigation, other_tabs, focus, zooming |
| The views | app, board, picture, entry, equations, hint, sharing, finale, shelf, guide |
| Tests of subjects that span several files | fresh_play, keypad, opening_links, starting_over |
| Independent checks | solver.tests, edition.tests, golden/book.txt |
| What the tests share, in helpers/ | player, screen, saves, puzzles, geometry, arithmetic |

Any other test is in the .tests file that's named after its subject. A page test can't set the browser's font size or force its colors, so the scripts in test/ drive Chromium themselves. They find it as `chromium` on the PATH, or by CHROME or CHROME_PATH.

Each of the book's puzzles is made from its seed when it's opened, so a change to the setter, to streams.stet or to a seed can change the book, and a test then fails. To replace a puzzle on purpose, choose a packing that no fresh puzzle has, give it a new `save_key` below 1000 in book.stet, and update its line in golden/book.txt. Players then start it afresh, and their old attempt stays unused in the save. Puzzles 25 to 32 have been replaced once, because the first ones didn't need their clues.

A fresh puzzle is grown from its seed in the same way, but finding one that needs just the right techniques can take thousands of tries. So the search in search.tests was run once, and site/src/fresh.txt lists the seeds and givens that it chose. Don't run it again to replace them, since players' links and saves depend on that list. Few packings can need last digits, so the second chapter draws on fewer than 50 and the fourth on 24, where the others have about 140.

The page uses Stet's look, icons, dialogs, tooltips, notices and extra/zoomable. It leaves out widgets/shortcuts, since its few keys belong to one text field, and widgets/toasts, since a reply should stay beside the answer or the button that it's about. Only right answers go in, so there's nothing for extra/undo to take back.
