test "the best-known packing has its published bends" {
  var packing = Packing(Root { outer: -1, a: 2, b: 2, c: 3 })
  packing.fill_up_to(15)
  expect packing.bends.sorted()
    == [-1, 2, 2, 3, 3, 6, 6, 6, 6, 11, 11, 11, 11, 14, 14, 14, 14, 15, 15]
}

test "a packing with no symmetry has its published bends, whichever circle comes first" {
  var packing = Packing(Root { outer: -10, a: 27, b: 18, c: 23 })
  packing.fill_up_to(83)
  expect packing.bends.sorted() == [-10, 18, 23, 27, 35, 47, 62, 63, 78, 83]
}

test "filling a gap records which circles it ties together" {
  var packing = Packing(Root { outer: -2, a: 3, b: 6, c: 7 })
  packing.fill(3)
  expect packing.bends == [-2, 3, 6, 7, 34]
  expect packing.equations == [Equation { trio: Trio { a: 1, b: 2, c: 3 }, twin: rim, circle: 4 }]
  expect packing.gaps.size == 6
}
