import ./catalog { book_ids }
import ./gasket { Gasket, full_fineness }
import ./packing { Packing, Root }

const tolerance = 1e-9

const even_pose = Pose {
  first_corner: half_turn / 3.0,
  last_corner: half_turn / 3.0,
  rotation: 1.0,
}

fn filled(root: Root) -> Packing {
  var packing = Packing(root)
  packing.fill_up_to(-30 * root.outer)
  packing
}

pub fn touch(p: Disc, q: Disc) -> Bool {
  (p.x - q.x).hypot(p.y - q.y).is_near((1.0 / p.bend + 1.0 / q.bend).abs(), tolerance)
}

const roots: List<Root> = [
  Root { outer: -1, a: 2, b: 2, c: 3 },
  Root { outer: -3, a: 13, b: 12, c: 4 },
  Root { outer: -10, a: 23, b: 18, c: 27 },
]

test "an even pose has three equal circles" {
  discs = place([], even_pose)
  for disc in discs[1..] {
    expect disc.radius().is_near(2.0 * (3.0).sqrt() - 3.0, tolerance)
  }
}

fn expect_true_sizes(discs: [Disc], bends: [Int]) {
  expect discs.size == bends.size
  for circle, disc in discs {
    expect disc.radius().is_near((F64(bends[0]) / F64(bends[circle])).abs(), tolerance)
  }
}

// The space between two circles, or between a circle and the rim. It's negative if they cross.
pub fn clearance(p: Disc, q: Disc) -> F64 {
  distance = (p.x - q.x).hypot(p.y - q.y)
  if p.bend < 0.0 { p.radius() - distance - q.radius() } else { distance - p.radius() - q.radius() }
}

fn expect_packed(discs: [Disc], equations: [Equation]) {
  for equation in equations {
    for circle in equation.trio.circles() {
      expect equation.circles().all(other => other == circle or touch(discs[circle], discs[other]))
    }
  }

  expect discs[rim] == Disc { x: 0.0, y: 0.0, bend: -1.0 } and discs[1..].all(it => it.bend > 0.0)
  for i, p in discs {
    expect discs[i + 1..].all(q => clearance(p, q) >= -tolerance)
  }
}

test "the true pose gives each circle the size that its bend says" {
  packing = filled(roots[each(0..3)])
  expect_true_sizes(place(packing.equations, true_pose(packing.bends, 0.5)), packing.bends)
}

test "all the way from the sketch to the truth, circles touch their trios and never overlap" {
  packing = filled(roots[each(0..3)])
  pose = even_pose.toward(true_pose(packing.bends, 1.0), F64(each(0..=4)) / 4.0)
  expect_packed(place(packing.equations, pose), packing.equations)
}

pub fn expect_to_relax(packing: Packing, sketch: Pose) {
  for quarters in 0..=4 {
    pose = sketch.toward(true_pose(packing.bends, sketch.rotation), F64(quarters) / 4.0)
    discs = place(packing.equations, pose)
    expect_packed(discs, packing.equations)
    if quarters == 4 { expect_true_sizes(discs, packing.bends) }
  }
}

test "every puzzle stays packed as it relaxes, with its gaps filled, and ends at its true sizes" {
  set_time_limit(2m)
  id = book_ids()[each(0..32)]
  packing = Gasket(id.puzzle().packing, full_fineness).packing
  expect_to_relax(packing, id.sketch())
}

// Reads the equations off a drawing, as a player would: any touching trio that two others touch.
fn equations_seen(discs: [Disc]) -> List<Equation> {
  circles = List.filled_by(discs.size, circle => circle)
  neighbors = circles.map(p => circles.filter(q => p != q and touch(discs[p], discs[q])))
  var seen = List<Equation>()
  for a in circles {
    for b in neighbors[a].filter(it => it > a) {
      beside_both = neighbors[a].filter(it => neighbors[b].has(it))
      for c in beside_both.filter(it => it > b) {
        pair = beside_both.filter(it => neighbors[c].has(it))
        expect pair.size is 1 | 2
        if pair is [twin, circle] { seen.push(Equation { trio: Trio { a, b, c }, twin, circle }) }
      }
    }
  }

  seen.sorted_by(equation => equation.circle)
}

pub fn expect_only_its_equations(equations: [Equation], sketch: Pose) {
  discs = place(equations, sketch)
  expect equations_seen(discs) == equations

  // On a phone, this much space is about five pixels.
  for i, p in discs {
    expect discs[i + 1..].all(q => touch(p, q) or clearance(p, q) >= 0.03)
  }
}

test "every sketch shows exactly its listed equations, and no circles that only seem to touch" {
  id = book_ids()[each(0..32)]
  expect_only_its_equations(id.puzzle().packing.equations, id.sketch())
}
