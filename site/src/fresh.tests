test "the roots are whole packings, each listed once, and none is a multiple of another" {
  expect roots[..4] == [[-1, 2, 2, 3], [-2, 3, 6, 7], [-3, 4, 12, 13], [-3, 5, 8, 8]]
  for bends in roots {
    expect bends.sum().pow(2) == 2 * bends.sum(bend => bend * bend)
    expect bends == bends.sorted() and bends[..3].sum() >= bends[3]
    expect roots.count(other => other.map(it => it * bends[0]) == bends.map(it => it * other[0]))
      == 1
  }
}

test "any seed grows a packing from one of the roots" (chapter: Chapter, seed: u32) {
  bends = packing_for(chapter, seed).bends
  expect roots.has(bends[..4].sorted()) and bends.size <= 16
}
