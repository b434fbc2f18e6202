# Numbers Between the Circles

A number puzzle on nested touching circles. Each circle has a *bend*, which is 1 divided by its radius. For any trio of touching circles, the pair that touch all three have bends that total twice the trio's sum:

    2 + 6 = 2 × (−1 + 2 + 3)

You get a sketch that isn't to scale, a few bends, and clues to the rest. Find them all, and the sketch relaxes into its true proportions, and its gaps fill with hundreds more circles.

## How to play

Choose a circle, type its bend and press Enter. ↑ and ↓ move between the blanks, and a touch screen gets a keypad.

- **Clues.** Each `?` hides one digit, so `??7` has three digits and ends in 7. A bend of one digit shows only `?`.
- **Equations.** The chosen circle's equations are listed beside the drawing. Point at one to see its circles, or pin it to keep it in view.
- **Hints** show the one or two equations for the next step, then the working, and then the answer. No line of working begins with a negative multiple of a blank, and its words say how to get the last line from those above it.
- **Stars.** A wrong answer is turned down at once, and counts as a slip if it fit the clue. No slips and no hints earns a star. Starting over clears all three.
- **Puzzles.** The book has 32, each from a different packing, in four chapters: one equation, last digits, two equations, and both together. `?puzzle=17` links to one. Progress is saved in the browser, and a link can take a puzzle to another.
- **The shelf** has a numbered tile for each, which shows its true picture once it's solved.

## Fresh puzzles

Each chapter also has fresh puzzles, numbered 1 to 999, which are played just as the book's are. A number means the same puzzle for everyone, on every visit.

- **What's in one.** It needs the techniques that its chapter names, and no other. It has three to five givens, and bends of at most three digits. Counting the rim, it has 9 to 12 circles in the first two chapters, and 11 to 16 in the last two.
- **What's fresh about it.** None uses one of the book's packings, or a multiple of one. No two of any ten in a row share a packing, even going round from 999 to 1. No two have the same set of bends with the same ones given.
- **Its address.** `?fresh=3-417` opens the third chapter's number 417. If the address also names a real book puzzle, that wins. One that names no real puzzle opens the book's first unsolved one, or else puzzle 1.
- **"Next puzzle"** opens the chapter's next unsolved fresh puzzle, going round from 999 to 1, and the page says so if none is left. In the book it stays in the book, and once all 32 are solved, "Fresh puzzle" takes its place.
- **"Fresh puzzle"** opens the chapter's lowest-numbered unsolved one, and is disabled if there's none. The shelf has that button for each chapter.
- **On the shelf,** a chapter counts its solved fresh puzzles and their stars, apart from the book's 32. Its eight highest-numbered that are started or solved get tiles. As in the book, it takes a right answer to start one.

## Carrying on elsewhere

An unsolved puzzle has a "Copy link to continue" button, which is disabled until a blank has been filled. If the browser won't copy, the page shows the address to copy by hand. That, or "Link copied.", goes once the link is out of date.

- **What travels.** The answers do, and so do the slips and whether a hint was taken, or changing device would win the star back. Pins and half-typed answers don't.
- **The address** is the puzzle's own, with `with` added, as in `?puzzle=1&with=0-0-2-7-6-3-10-0-0`. That's the count of slips, then 1 or 0 for a hint, and then each circle's bend without its sign, or 0 for a blank.
- **Opening it** saves all that, and says "Carried on from your link." The address becomes the ordinary one, with no extra step for Back.
- **It only adds to what that browser has.** A circle that's filled there stays filled, even if the link has it blank, since only starting over may lose an answer. A hint on either side counts, and so does the larger count of slips. A puzzle that's already solved there keeps its score and its star.
- **A bad link.** If `with` can't be read, is cut short, or has a number that isn't its circle's bend, none of it is saved. The page says "That link's answers couldn't be read.", and the address becomes the ordinary one. If the address names no real puzzle, `with` is dropped without a message.
- **Either message** stays until an answer is checked, the puzzle is started over or left, or the page is reloaded.

## Limits

- **Starting over gives the star back,** so a player can take every hint, start over and retype the answers.
- **A link is a snapshot.** Slips and hints that come after it was copied don't travel, and slips made separately on two devices aren't added together.
- **Some circles in a sketch land near their true sizes,** though its pose doesn't depend on the bends. Given the rim's bend, a ruler and the clues get about three of the book's blanks in ten, but never a whole puzzle of it.
- **"Needs" means within steps of at most two equations.** Three equations at once finish puzzles 25 to 32 with no clue. A hint may take a short cut by last digits that the puzzle doesn't need, as puzzle 24's do.
- **Half-typed answers and pins aren't saved.** A half-typed answer goes on choosing another circle, and pins go on a reload or another puzzle.
- **An unreadable save is set aside without a notice.** One bad field hides every attempt, and play starts afresh. The next save moves the old text to the key `progress.unread`.

## The rules that it keeps

| Rule | Proved, for any puzzle | Only tested |
|-|-|-|
| Every bend is a whole number from a real packing | The bends keep the rule of sums in every listed equation. The first four, and each later circle with its trio, satisfy Descartes' theorem. The rim is negative, and the rest are positive. | That the circles touch, don't overlap, and end at their true sizes. That's tried on every puzzle at five points from sketch to truth, and with their gaps filled on the book's 32 and a sample of fresh ones. The true sizes are read back from the page for those 32 and one fresh puzzle. |
| The equations are those in the drawing | A circle's list has just those of the packing's equations that it's in and that still have a blank. | That the trios and pairs that touch in each puzzle's sketch are exactly the packing's equations, and that other circles are clearly apart. |
| Each step needs at most two linked equations | Whichever blanks have been filled, there's a next step until none is left. It uses one or two of the packing's equations, and those alone force its answer from the known bends and the clues. | That the hint shows both equations, and that they and its written working are true. That no line of working begins with a negative multiple, and that doing what the words say gives the last line. The working is checked in every position of the book's 32 and of a sample of fresh puzzles, and along four routes through every fresh one. The page's hints are followed to the end of all 32 and three fresh ones. That each listed fresh puzzle can be made at all, since givens that leave no route are refused as it opens. |
| A puzzle has one answer | No other numbers agree with all of the givens, the clues and the equations. | That a clue is written as the proof understands it, for every bend of up to three digits. |
| A circle takes its true bend, and nothing else | A number is judged right exactly when it's the circle's bend. Once it's saved and replayed, a blank is filled just in that case, and no other circle changes. No save can put up a wrong label. | Reading the number from what's typed, the reply's wording, and the browser's storage. |
| The sketch doesn't reveal true sizes | A blank has no label. While any blank is left, the game picks the sketch's pose to draw, and the puzzle's standing isn't "solved", whatever was saved. | That the page draws that pose and shows only clues in the blanks, for all 32 and twelve fresh ones. That every sketch is legible, and differs from the truth. That the shelf checks a book puzzle's save against the right solution, and pictures only those that are solved. |
| A star means no slips and no hints | A puzzle has a star exactly when no blank is left and no slip or hint is saved. A slip is exactly a wrong number that fits the clue. No later answer, hint or link clears a slip or a hint. A link that has either can't lead to a star in a puzzle that's still unsolved. | That showing a hint saves it, that starting over clears a hint, its answer and any reply from another open tab too, and that the star is drawn. |
| Progress isn't lost | An answer, a hint, a link or starting over changes no other puzzle's save, fresh or in the book, and no method of a save but starting over loses anything. No handler starts a puzzle over without a yes in a dialog. Only the four functions for those changes write to storage. The book's next puzzle is an unsolved one, unless all are solved. | That those four functions write just that change, to the right puzzle. That all 32 puzzles are still those in site/src/golden/book.txt, and that saves outlast a reload. |
| A link carries a puzzle on | Whatever is saved, its `with` reads back as the same filled circles, slips and hint. No `with` that's accepted has a wrong bend. Where the puzzle is unsolved, opening it leaves just those circles filled that were filled on either side, with the larger count of slips and either's hint. Where it's solved, the save doesn't change. | That the address names the right puzzle, and becomes the ordinary one with no step for Back. That `with` is at most 100 digits and hyphens, in the book's 32 and all 3,996 fresh puzzles. That a damaged or shortened one saves nothing. The button, the clipboard and the messages, and that they fit 320 pixels. |
| Each puzzle needs what its chapter names | Nothing. A puzzle with every bend given would pass the proofs above. | A separate, plain solver finishes each of the book's 32 and the 3,996 fresh puzzles with its chapter's techniques, and is stuck without any one of them. Each has three to five givens. |
| A fresh puzzle is fresh, and stays the same | Nothing. | The sizes, packings and sets of bends of all 3,996, as under "Fresh puzzles". That all of them still have the digests in fresh.tests, that the page's JavaScript takes the same answers for them, and that no packing changes if its sketch is out by a billionth. Reading the address. |
| The shelf and "Next puzzle" go by what's solved | A fresh puzzle that has a blank to fill counts as solved, or as starred, just when its board would. The next one is the chapter's first unsolved one, going round, and there's none only if all are solved. The counts are of the solved and the starred, and the tiles are the eight highest that are started or solved, in rising order. | That the page shows those, and that its buttons open them. That the shelf fits 320 pixels. |

**Where the proofs stop.** Apart from the question before starting over, and the limit on what may write to storage, they're about the rules' functions, for calls that return. That the page passes those the right values, and draws their answers, is only tested, and so are the remainders listed at the end. A packing's first four bends are checked at run time, as its recipe is made, and the proofs start from there. A save's slips and hints are taken at its word, and so are a link's, which anyone can edit.

**What "needs" means.** The solver may combine any two equations, or try all that the clues allow in any one. Someone who solves three equations at once can get through all of the book's last chapter without a clue.

**Speed** was measured by hand, and no test watches it. In Chromium with 200 fresh puzzles solved, the page and the shelf each opened in under 0.2 seconds, and an answer took about 20 ms, as it does with none. With all of them solved, the shelf took 0.4 seconds. With 12 answers saved for every one, a link opened in about 0.25 seconds.

## Working on it

It's written in Stet, whose pages are experimental. It has been tried only in Chromium. It needs Node 22.15 or later.

    stet run --watch                  # serves the page
    stet prove --thorough             # proves the claims
    stet test --thorough --scripts    # runs the tests, some of them in Chromium
    stet release                      # writes the site to site/dist

| In site/src | Files |
|-|-|
| The mathematics | packing, clue, steps, soundness, puzzle, layout, gasket |
| Choosing the puzzles | setter, book, fresh, catalog |
| The rules of play, and their wording | game, verdict, working, notation, progress, link |
| The page's state | play, unveiling |
| The views | app, board, picture, entry, equations, hint, sharing, finale, shelf, guide |

Each of the book's puzzles is made from its seed when it's opened, so a change to the setter or to a seed can change the book, and a test then fails. To replace a puzzle on purpose, choose a packing that no fresh puzzle has, give it a new `save_key` below 1000 in book.stet, and update its line in golden/book.txt. Players then start it afresh, and their old attempt stays unused in the save. Puzzles 25 to 32 have been replaced once, because the first ones didn't need their clues.

A fresh puzzle is grown from its seed in the same way, but finding one that needs just the right techniques can take thousands of tries. So the search in search.tests was run once, and site/src/fresh.txt lists the seeds and givens that it chose. Don't run it again to replace them, since players' links and saves depend on that list. Few packings can need last digits, so the second chapter draws on fewer than 50 and the fourth on 24, where the others have about 140.

The page uses Stet's look, icons, dialogs, tooltips and extra/zoomable. It leaves out widgets/shortcuts, since its few keys belong to one text field, and widgets/toasts, since a reply should stay beside the answer or the button that it's about. Only right answers go in, so there's nothing for extra/undo to take back.
