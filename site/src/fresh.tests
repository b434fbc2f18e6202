import codec
import sha256
import ./book { PuzzleNumber, puzzle_count, recipe_for }
import ./helpers/geometry {
  expect_legible_and_not_to_scale, expect_only_its_equations, expect_to_relax,
}
import ./helpers/puzzles { fresh_numbers }
import ./setter { challenge_of }
import ./solver { expect_to_need_just }

test "the roots are whole packings, each listed once, and none is a multiple of another" {
  all_bends = roots.map(root => root.bends())
  expect all_bends[..4] == [[-1, 2, 2, 3], [-2, 3, 6, 7], [-3, 4, 12, 13], [-3, 5, 8, 8]]
  for bends in all_bends {
    expect bends.sum().pow(2) == 2 * bends.sum(bend => bend * bend)
    expect bends == bends.sorted() and bends[..3].sum() >= bends[3]
    expect all_bends.count(
      other => other.map(it => it * bends[0]) == bends.map(it => it * other[0])
    ) == 1
  }
}

test "any seed grows a packing from one of the roots" (chapter: Chapter, seed: u32) {
  bends = packing_for(chapter, seed).bends
  expect roots.any(root => root.bends() == bends[..4].sorted()) and bends.size <= 16
}

fn distinct(bends: [Int]) -> List<Int> {
  var kept = List<Int>()
  for bend in bends.sorted() {
    if kept.last() != bend { kept.push(bend) }
  }

  kept
}

fn givens_of(outline: Outline) -> List<Int> {
  circles = List.filled_by(outline.is_given.size, circle => circle)
  circles.filter(circle => outline.is_given[circle]).map(circle => outline.packing.bends[circle])
}

// Everything that makes a puzzle the one that it is.
fn in_full(chapter: Chapter, number: FreshNumber) -> Text {
  Outline { packing, is_given } = outline_for(chapter, number)
  pose = sketch_pose(seed_for(chapter, number))
  parts = [
    packing.bends.map(bend => "{bend}"),
    is_given.map(it => "{it}"),
    packing.equations.map(it => it.trio.circles().map(circle => letter(circle)).join("")),
    [pose.first_corner, pose.last_corner, pose.rotation].map(it => it.to_fixed(2)),
  ]
  parts.map(part => part.join(" ")).join(" | ")
}

// If this fails, links would lead to other puzzles and saves would be lost, so undo the change.
test "every fresh puzzle is still the one that players have" {
  expect listings.size == 4 * 999
  digests = Chapter.all.map(chapter => {
    var hash = sha256.Sha256()
    for number in fresh_numbers() { hash.add(in_full(chapter, number) + "\n") }

    codec.hex(hash.digest()[..8])
  })

  expect digests == ["9532a220299e254a", "ad6ca71bbccddb59", "6e1cf32261090024", "796ea55dc2d03568"]
}

// Browsers may differ in the last digits of a sine.
test "no packing would grow differently if its sketch were out by a billionth" {
  set_time_limit(2m)
  chapter = Chapter.all[each(0..4)]
  for number in fresh_numbers() {
    seed = seed_for(chapter, number)
    (pose, equations) = (sketch_pose(seed), packing_for(chapter, seed).equations)
    for error in [-1e-9, 1e-9] {
      expect grow(chapter, seed, Pose { ..pose, first_corner: pose.first_corner + error }).equations
        == equations
      expect grow(chapter, seed, Pose { ..pose, last_corner: pose.last_corner + error }).equations
        == equations
    }
  }
}

test "each has the givens, the circles and the digits that it should" {
  chapter = Chapter.all[each(0..4)]
  for number in fresh_numbers() {
    outline = outline_for(chapter, number)
    bends = outline.packing.bends
    expect givens_of(outline).size is 3..=5 and bends.all(bend => bend.abs() <= 999)
    expect if Int(chapter) < 2 { bends.size is 9..=12 } else { bends.size is 11..=16 }
  }
}

test "each needs every technique that its chapter names, and no other" {
  set_time_limit(3m)
  chapter = Chapter.all[each(0..4)]
  for number in fresh_numbers() {
    puzzle = puzzle_for(chapter, number)
    expect_to_need_just(chapter, puzzle)

    hinted = challenge_of(puzzle.route)
    expect (hinted.digit_steps > 0) == (chapter is :last_digits | :all_together)
    expect (hinted.linked_steps > 0) == (chapter is :two_equations | :all_together)
  }
}

// A packing is known by its four least bends, here with any common factor taken out.
fn packing_name(take packing: Packing) -> List<Int> {
  packing.fill_up_to(packing.bends[..4].max() else panic("it has four bends"))
  least = packing.bends.sorted()[..4]
  factor = least[0].gcd(least[1]).gcd(least[2]).gcd(least[3])
  least.map(bend => bend / factor)
}

expect packing_name(Packing(Root { outer: -2, a: 6, b: 4, c: 4 })) == [-1, 2, 2, 3]

test "none has a packing of the book's, or of the nine that follow it" {
  chapter = Chapter.all[each(0..4)]
  in_book =
    List.filled_by(puzzle_count, i => packing_name(Packing(recipe_for(PuzzleNumber(i + 1)).root)))
  names = fresh_numbers().map(number => packing_name(outline_for(chapter, number).packing))
  for i, name in names {
    expect not in_book.has(name)
    for later in 1..=9 { expect names[(i + later) % names.size] != name }
  }
}

test "no two have the same set of bends with the same ones given" {
  outlines = Chapter.all.flat_map(chapter => fresh_numbers().map(it => outline_for(chapter, it)))
  expect Set.of(outlines.map(it => (distinct(it.packing.bends), distinct(givens_of(it))))).size
    == 4 * 999
}

test "each sketch keeps the book's rules, and stays packed as it relaxes to its true sizes" {
  set_time_limit(2m)
  chapter = Chapter.all[each(0..4)]
  for number in fresh_numbers() {
    (packing, sketch) =
      (outline_for(chapter, number).packing, sketch_pose(seed_for(chapter, number)))
    expect_legible_and_not_to_scale(packing, sketch)
    expect_only_its_equations(packing.equations, sketch)
    expect_to_relax(packing, sketch)
  }
}
