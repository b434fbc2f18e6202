# Numbers Between the Circles

A number puzzle on nested touching circles. Each circle has a *bend*, which is 1 divided by its radius. For any trio of touching circles, the pair that touch all three have bends that total twice the trio's sum:

    2 + 6 = 2 × (−1 + 2 + 3)

You get a sketch that isn't to scale, a few bends, and clues to the rest. Find them all, and the sketch relaxes into its true proportions, and its gaps fill with hundreds more circles.

## How to play

Choose a circle, type its bend and press Enter. ↑ and ↓ move between the blanks, and a touch screen gets a keypad.

- **Clues.** Each `?` hides one digit, so `??7` has three digits and ends in 7. A bend of one digit shows only `?`.
- **Equations.** The chosen circle's equations are listed beside the drawing. Point at one to see its circles, or pin it to keep it in view.
- **Hints** show the one or two equations for the next step, then the working, and then the answer.
- **Stars.** A wrong answer is turned down at once, and counts as a slip if it fit the clue. No slips and no hints earns a star. Starting over clears all three.
- **Puzzles.** There are 32, each from a different packing, in four chapters: one equation, last digits, two equations, and both together. `?puzzle=17` links to one. Progress is saved in the browser.

## The rules that it keeps

| Rule | Proved, for any puzzle | Only tested |
|-|-|-|
| Every bend is a whole number from a real packing | The bends keep the rule of sums in every listed equation. The first four, and each later circle with its trio, satisfy Descartes' theorem. The rim is negative, and the rest are positive. | That the circles as drawn touch, don't overlap, and end at their true sizes. That's tried on three packings, and read back from the page for two puzzles. |
| Each step needs at most two linked equations | Whichever blanks have been filled, there's a next step until none is left. It uses one or two of the packing's equations, and those force its answer from the known bends and the clues. | That the hint shows both equations, and that its written working is true. Hints are followed to the end of all 32 puzzles. |
| A puzzle has one answer | No other numbers agree with all of the givens, the clues and the equations. | That a clue is written as the proof understands it. |
| A circle takes its true bend, and nothing else | A number is accepted exactly when it's the circle's bend, and no other circle changes. | Reading the number from what's typed, saving it and showing it. |
| The sketch doesn't reveal true sizes | While any blank is left, the game picks the sketch's pose to draw. | That the page draws that pose, and that each sketch differs from the truth. The pose is made from a seed, with no access to the bends. |

A puzzle with every bend given would pass those proofs. So it's only tested that each has three to five givens and takes the kinds of step that its chapter names. The remainders listed at the end are only tested too.

## Working on it

It's written in Stet, whose pages are experimental. It has been tried only in Chromium. It needs Node 22.15 or later.

    stet run --watch                  # serves the page
    stet prove --thorough             # proves the claims
    stet test --thorough --scripts    # runs the tests, some of them in Chromium
    stet release                      # writes the site to site/dist

| In site/src | Files |
|-|-|
| The mathematics | packing, clue, steps, soundness, puzzle, layout, gasket |
| Choosing the puzzles | setter, book |
| The rules of play, and their wording | game, verdict, working, notation, progress |
| The page's state | play, unveiling |
| The views | app, board, picture, entry, equations, hint, finale, shelf, guide |

Each puzzle is made from its seed when it's opened, so a change to the setter or to a seed changes the book. Saved answers that no longer fit are then ignored.

The page uses Stet's look, icons, dialogs, tooltips and extra/zoomable. It leaves out widgets/shortcuts, since its few keys belong to one text field, and widgets/toasts, since a reply should stay beside the answer that it's about. Only right answers go in, so there's nothing for extra/undo to take back.
