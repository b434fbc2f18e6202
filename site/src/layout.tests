import ./packing { Packing, Root }

const tolerance = 1e-9

const even_pose = Pose {
  first_corner: half_turn / 3.0,
  last_corner: half_turn / 3.0,
  rotation: 1.0,
}

fn filled(root: Root) -> Packing {
  var packing = Packing(root)
  packing.fill_up_to(-30 * root.outer)
  packing
}

fn touch(p: Disc, q: Disc) -> Bool {
  (p.x - q.x).hypot(p.y - q.y).is_near((1.0 / p.bend + 1.0 / q.bend).abs(), tolerance)
}

const roots: List<Root> = [
  Root { outer: -1, a: 2, b: 2, c: 3 },
  Root { outer: -3, a: 13, b: 12, c: 4 },
  Root { outer: -10, a: 23, b: 18, c: 27 },
]

test "an even pose has three equal circles" {
  discs = place([], even_pose)
  for disc in discs[1..] {
    expect disc.radius().is_near(2.0 * (3.0).sqrt() - 3.0, tolerance)
  }
}

test "the true pose gives each circle the size that its bend says" {
  packing = filled(roots[each(0..3)])
  for circle, disc in place(packing.equations, true_pose(packing.bends, 0.5)) {
    expect disc.radius()
      .is_near((F64(packing.bends[0]) / F64(packing.bends[circle])).abs(), tolerance)
  }
}

test "all the way from the sketch to the truth, circles touch their trios and never overlap" {
  packing = filled(roots[each(0..3)])
  pose = even_pose.toward(true_pose(packing.bends, 1.0), F64(each(0..=4)) / 4.0)
  discs = place(packing.equations, pose)
  for equation in packing.equations {
    for circle in equation.trio.circles() {
      expect equation.pair().all(other => touch(discs[circle], discs[other]))
    }
  }

  for i, p in discs[1..] {
    expect p.x.hypot(p.y) + p.radius() <= 1.0 + tolerance
    for q in discs[i + 2..] {
      expect (p.x - q.x).hypot(p.y - q.y) >= p.radius() + q.radius() - tolerance
    }
  }
}
