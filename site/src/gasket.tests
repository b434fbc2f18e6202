import ./book { PuzzleNumber, puzzle_count, recipe_for }

// Follows the rule of sums on remainders alone, which reaches all those of the endless packing.
fn every_remainder(root_bends: [Int]) -> List<Int> {
  var pending: List<List<Int>> = [root_bends.map(bend => bend.floor_mod(24))]
  var seen = Set<List<Int>>(), remainders = List<Int>()
  while pending.pop() is some(four) {
    if seen.has(four) { continue }
    for i, remainder in four {
      if not remainders.has(remainder) { remainders.push(remainder) }
      var next = copy four
      next[i] = (2 * four.sum() - 3 * remainder).floor_mod(24)
      pending.push(next)
    }

    seen.add(four)
  }

  remainders.sorted()
}

test "the remainders that are listed are all that ever turn up" {
  packing = Packing(recipe_for(PuzzleNumber(each(1..=puzzle_count))).root)
  remainders = Gasket(packing, full_fineness).remainders
  expect remainders == every_remainder(packing.bends)
  expect remainders.size is 6 | 8
}
