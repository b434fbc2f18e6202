import ./chapter { Chapter }
import ./fresh { FreshNumber }
import ./helpers/geometry { expect_to_relax }
import ./helpers/puzzles { book_ids }
import ./setter { sketch_pose }

// Follows the rule of sums on remainders alone, which reaches all those of the endless packing.
fn every_remainder(root_bends: [Int]) -> List<Int> {
  var pending: List<List<Int>> = [root_bends.map(bend => bend.floor_mod(24))]
  var seen = Set<List<Int>>(), remainders = List<Int>()
  while pending.pop() is some(four) {
    if seen.has(four) { continue }
    for i, remainder in four {
      if not remainders.has(remainder) { remainders.push(remainder) }
      var next = copy four
      next[i] = (2 * four.sum() - 3 * remainder).floor_mod(24)
      pending.push(next)
    }

    seen.add(four)
  }

  remainders.sorted()
}

test "the remainders that are listed are all that ever turn up" {
  packing = Packing(book_ids()[each(0..32)].root())
  remainders = Gasket(packing, full_fineness).remainders
  expect remainders == every_remainder(packing.bends)
  expect remainders.size is 6 | 8
}

test "the listed remainders are all that turn up in any packing that a fresh puzzle could have" {
  set_time_limit(2m)
  for root in fresh.roots {
    remainders = Gasket(Packing(root), full_fineness).remainders
    expect remainders == every_remainder(Packing(root).bends)
    expect remainders.size is 6 | 8
  }
}

test "a fresh puzzle stays packed with its gaps filled" (chapter: Chapter, number: FreshNumber) {
  set_time_limit(2m)
  packing = Gasket(fresh.outline_for(chapter, number).packing, full_fineness).packing
  expect_to_relax(packing, sketch_pose(fresh.seed_for(chapter, number)))
}
