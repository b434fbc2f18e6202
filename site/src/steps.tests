import ./packing { Root }

// Circles 3, 2, 4 and 5 form a chain between the rim and circle 1: 19, 15, 19, 31.
fn chain() -> Packing {
  var packing = Packing(Root { outer: -6, a: 10, b: 15, c: 19 })
  packing.fill(0)
  packing.fill(0)
  packing
}

fn clues() -> List<Clue> { chain().bends.map(bend => Clue(bend)) }

expect chain().bends == [-6, 10, 15, 19, 19, 31]

fn ready_steps(known_circles: [Int]) -> List<Step> {
  known = List.filled_by(6, circle => known_circles.has(circle))
  all_steps(chain(), clues()).filter(step => step.is_ready(known))
}

test "four circles of an equation give the fifth, and that's the easiest step" {
  expect ready_steps([0, 1, 2, 3]).first()
    == Step { target: 4, reason: :single(chain().equations[0]), needs: [0, 1, 2, 3] }
}

test "subtracting two equations drops both of the blanks that they share" {
  [first, second] = chain().equations else panic("the chain has two equations")
  linked = ready_steps([2, 3, 4]).filter(step => step.reason is :linked(_, _, _))
  expect linked == [Step { target: 5, reason: :linked(first, second, :subtract), needs: [2, 3, 4] }]
}

test "clues settle two blanks that add up to 38 and each look like ?9" {
  expect clues_settle(chain().equations[0], 3, 4, chain().bends, clues())
}

test "clues don't settle 15 + 31, since 25 + 21 looks the same" {
  expect not clues_settle(chain().equations[1], 2, 5, chain().bends, clues())
}

test "two circles aren't enough for any step" { expect ready_steps([0, 1]).is_empty() }
