// Measures a drawing's circles, and says what's expected of any sketch.
import ../layout { Disc, Pose, place, true_pose }
import ../packing { Equation, Packing, Trio, rim }

pub const tolerance = 1e-9

pub fn touch(p: Disc, q: Disc) -> Bool {
  (p.x - q.x).hypot(p.y - q.y).is_near((1.0 / p.bend + 1.0 / q.bend).abs(), tolerance)
}

// The space between two circles, or between a circle and the rim. It's negative if they cross.
pub fn clearance(p: Disc, q: Disc) -> F64 {
  distance = (p.x - q.x).hypot(p.y - q.y)
  if p.bend < 0.0 { p.radius() - distance - q.radius() } else { distance - p.radius() - q.radius() }
}

pub fn expect_true_sizes(discs: [Disc], bends: [Int]) {
  expect discs.size == bends.size
  for circle, disc in discs {
    expect disc.radius().is_near((F64(bends[0]) / F64(bends[circle])).abs(), tolerance)
  }
}

pub fn expect_packed(discs: [Disc], equations: [Equation]) {
  for equation in equations {
    for circle in equation.trio.circles() {
      expect equation.circles().all(other => other == circle or touch(discs[circle], discs[other]))
    }
  }

  expect discs[rim] == Disc { x: 0.0, y: 0.0, bend: -1.0 } and discs[1..].all(it => it.bend > 0.0)
  for i, p in discs {
    expect discs[i + 1..].all(q => clearance(p, q) >= -tolerance)
  }
}

pub fn expect_to_relax(packing: Packing, sketch: Pose) {
  for quarters in 0..=4 {
    pose = sketch.toward(true_pose(packing.bends, sketch.rotation), F64(quarters) / 4.0)
    discs = place(packing.equations, pose)
    expect_packed(discs, packing.equations)
    if quarters == 4 { expect_true_sizes(discs, packing.bends) }
  }
}

// Reads the equations off a drawing, as a player would: any touching trio that two others touch.
fn equations_seen(discs: [Disc]) -> List<Equation> {
  circles = List.filled_by(discs.size, circle => circle)
  neighbors = circles.map(p => circles.filter(q => p != q and touch(discs[p], discs[q])))
  var seen = List<Equation>()
  for a in circles {
    for b in neighbors[a].filter(it => it > a) {
      beside_both = neighbors[a].filter(it => neighbors[b].has(it))
      for c in beside_both.filter(it => it > b) {
        pair = beside_both.filter(it => neighbors[c].has(it))
        expect pair.size is 1 | 2
        if pair is [twin, circle] { seen.push(Equation { trio: Trio { a, b, c }, twin, circle }) }
      }
    }
  }

  seen.sorted_by(equation => equation.circle)
}

pub fn expect_only_its_equations(equations: [Equation], sketch: Pose) {
  discs = place(equations, sketch)
  expect equations_seen(discs) == equations

  // On a phone, this much space is about five pixels.
  for i, p in discs {
    expect discs[i + 1..].all(q => touch(p, q) or clearance(p, q) >= 0.03)
  }
}

pub fn expect_legible_and_not_to_scale(packing: Packing, pose: Pose) {
  sketch = place(packing.equations, pose)
  truth = place(packing.equations, true_pose(packing.bends, 0.0))
  expect sketch.all(disc => disc.radius() >= 0.066)
  expect packing.gaps.all(gap => layout.across(gap.trio, gap.twin, sketch).radius() <= 0.15)
  scales = List.filled_by(sketch.size, circle => truth[circle].radius() / sketch[circle].radius())
  expect scales.any(scale => (scale - 1.0).abs() > 0.1)
}
