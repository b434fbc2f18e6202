// The search that chose the seeds and givens in fresh.txt. It's too slow for a page, so it was run
// once, which took a few minutes from a test under `stet test --optimized`. Its choices are now
// players' puzzles, and fresh.tests checks them without its help.
import ./book { puzzle_count }
import ./chapter { Chapter }
import ./clue { Clue }
import ./fresh { fresh_count }
import ./helpers/geometry { clearance, touch }
import ./layout
import ./notation { letter }
import ./packing { Packing }
import ./puzzle { Puzzle }
import ./setter { challenge_of, sketch_pose }
import ./solver { can_finish }
import ./steps { all_steps }
import ./streams { Stream }

const tries_per_seed = 1000

// Lists each chapter's first `count` puzzles, written as they are in fresh.txt.
pub fn search(count: Int) -> List<List<Text>> {
  // No two get the same set of bends. The last chapter's are the rarest, so it chooses first.
  var used_bends = Set<List<Int>>(), chapters = List<List<Text>>()
  for chapter in Chapter.all.reversed() {
    chapters.insert(0, search_chapter(chapter, count, edit used_bends))
  }

  chapters
}

fn search_chapter(chapter: Chapter, count: Int, edit used_bends: Set<List<Int>>) -> List<Text> {
  in_book = List.filled_by(puzzle_count, i => {
    book.recipe_for(book.PuzzleNumber(i + 1)).root.bends().sorted()
  })

  var found = List<Text>(), roots = List<List<Int>>(), seed = Int(chapter)
  while found.size < count {
    // Chapters share no seeds, or one's puzzle would be a part of another's.
    seed += Chapter.all.size
    root = fresh.root_for(seed).bends().sorted()

    // The last few are neighbors of the first few, since "Next puzzle" goes round.
    neighbors = roots[max(0, roots.size - 9)..] + roots[..max(0, roots.size + 10 - fresh_count)]
    if in_book.has(root) or neighbors.has(root) { continue }
    packing = fresh.packing_for(chapter, seed)
    bends = Set.of(packing.bends).keys().sorted()
    if used_bends.has(bends) or not is_well_drawn(packing, chapter, seed) { continue }
    givens = choose_givens(packing, chapter, seed) else continue
    found.push("{seed}:{givens}")
    roots.push(root)
    used_bends.add(bends)
  }

  found
}

// This asks a little more than the tests do, so that no puzzle only just passes them.
fn is_well_drawn(packing: Packing, chapter: Chapter, seed: Int) -> Bool {
  fewest = if chapter is :one_equation | :last_digits { 9 } else { 11 }
  if packing.bends.size < fewest or packing.bends.any(bend => bend > 999) { return false }
  sketch = layout.place(packing.equations, sketch_pose(seed))
  truth = layout.place(packing.equations, layout.true_pose(packing.bends, 0.0))
  scales = List.filled_by(sketch.size, circle => truth[circle].radius() / sketch[circle].radius())
  sketch.all(disc => disc.radius() >= 0.0661)
    and packing.gaps.all(gap => layout.across(gap.trio, gap.twin, sketch).radius() <= 0.149)
    and sketch.all(p => sketch.all(q => p == q or touch(p, q) or apart(p, q)))
    and scales.any(scale => scale < 0.75 or scale > 1.33)
}

fn apart(p: layout.Disc, q: layout.Disc) -> Bool { q.bend < 0.0 or clearance(p, q) >= 0.031 }

// A step, with a bit for each circle, so that thousands of sets of givens can be tried.
data Move { needs: Int, target: Int }

fn reaches_all(moves: [Move], given: Int, size: Int) -> Bool {
  var known = given
  loop {
    before = known
    for move in moves {
      if (move.needs & ~known) == 0 { known = known | move.target }
    }

    if known == before { return known == (1 << size) - 1 }
  }
}

// As in the book, none of the givens can be spared.
fn choose_givens(packing: Packing, chapter: Chapter, seed: Int) -> Text? {
  has_clues = chapter is :last_digits | :all_together
  has_linked = chapter is :two_equations | :all_together
  var singles = List<Move>(), digits = List<Move>(), linked = List<Move>()
  for step in all_steps(packing, packing.bends.map(bend => Clue(bend))) {
    move = Move { needs: step.needs.sum(circle => 1 << circle), target: 1 << step.target }
    match step.reason {
      :single(_) => singles.push(move)
      :digits(_, _) => if has_clues { digits.push(move) }
      :linked(_, _, _) => if has_linked { linked.push(move) }
    }
  }

  if has_clues and digits.is_empty() { return none }
  size = packing.bends.size
  circles = List.filled_by(size, circle => circle)
  (no_linked, no_clues, moves) = (singles + digits, singles + linked, singles + digits + linked)
  var rng = Stream.givens.start(seed)
  for _ in 0..tries_per_seed {
    count = 3 + rng.below(3)
    given = rng.sample(circles, count).sum(circle => 1 << circle)
    if not reaches_all(moves, given, size) { continue }
    if has_clues and reaches_all(no_clues, given, size) { continue }
    if has_linked and reaches_all(no_linked, given, size) { continue }
    is_given = circles.map(circle => (given >> circle) & 1 == 1)
    givens = circles.filter(circle => is_given[circle])
    if givens.any(circle => reaches_all(moves, given - (1 << circle), size)) { continue }
    puzzle = Puzzle.with_givens(packing, is_given) else panic("its moves reach every circle")
    if needs_just(puzzle, has_clues, has_linked) { return givens.map(it => letter(it)).join("") }
  }

  none
}

// The plain solver can do more than a hint does, so it has the last word.
fn needs_just(puzzle: Puzzle, has_clues: Bool, has_linked: Bool) -> Bool {
  hinted = challenge_of(puzzle.route)
  (hinted.digit_steps > 0) == has_clues
    and (hinted.linked_steps > 0) == has_linked
    and can_finish(puzzle, [:combining]) != has_clues
    and can_finish(puzzle, [:clues]) != has_linked
}

// What the other chapters get depends on all 999 of these.
test "the search finds the last chapter's first puzzles again" {
  expect search(5)[3] == List.filled_by(5, i => {
    listing = fresh.listing_for(:all_together, fresh.FreshNumber(i + 1))
    "{listing.seed}:{listing.givens}"
  })
}
