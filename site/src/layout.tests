import ./gasket { Gasket, full_fineness }
import ./helpers/geometry {
  expect_only_its_equations, expect_packed, expect_to_relax, expect_true_sizes, tolerance,
}
import ./helpers/puzzles { book_ids }
import ./packing { Packing, Root }

const even_pose = Pose {
  first_corner: half_turn / 3.0,
  last_corner: half_turn / 3.0,
  rotation: 1.0,
}

fn filled(root: Root) -> Packing {
  var packing = Packing(root)
  packing.fill_up_to(-30 * root.outer)
  packing
}

const roots: List<Root> = [
  Root { outer: -1, a: 2, b: 2, c: 3 },
  Root { outer: -3, a: 13, b: 12, c: 4 },
  Root { outer: -10, a: 23, b: 18, c: 27 },
]

test "an even pose has three equal circles" {
  discs = place([], even_pose)
  for disc in discs[1..] {
    expect disc.radius().is_near(2.0 * (3.0).sqrt() - 3.0, tolerance)
  }
}

test "the true pose gives each circle the size that its bend says" {
  packing = filled(roots[each(0..3)])
  expect_true_sizes(place(packing.equations, true_pose(packing.bends, 0.5)), packing.bends)
}

test "all the way from the sketch to the truth, circles touch their trios and never overlap" {
  packing = filled(roots[each(0..3)])
  pose = even_pose.toward(true_pose(packing.bends, 1.0), F64(each(0..=4)) / 4.0)
  expect_packed(place(packing.equations, pose), packing.equations)
}

test "every puzzle stays packed as it relaxes, with its gaps filled, and ends at its true sizes" {
  set_time_limit(2m)
  id = book_ids()[each(0..32)]
  packing = Gasket(id.puzzle().packing, full_fineness).packing
  expect_to_relax(packing, id.sketch())
}

test "every sketch shows exactly its listed equations, and no circles that only seem to touch" {
  id = book_ids()[each(0..32)]
  expect_only_its_equations(id.puzzle().packing.equations, id.sketch())
}
