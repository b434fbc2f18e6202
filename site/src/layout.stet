// Where the circles are drawn, in a rim of radius 1 that's centered on the origin.
//
// Three points on the rim fix the three circles that touch it there, and those fix all the rest.
// Sliding the points changes every size, but never which circles touch. So the sketch and the true
// drawing are two poses of the same figure, and any pose between them is a packing too.
import ./packing { Equation, Trio, rim }

pub const half_turn = 3.141592653589793

pub data Disc { x: F64, y: F64, bend: F64 }

pub fn Disc.radius(self) -> F64 { 1.0 / @bend.abs() }

// The triangle whose corners are where circles 1, 2 and 3 touch the rim. All are in radians.
pub data Pose { first_corner: F64, last_corner: F64, rotation: F64 }

pub fn Pose.toward(self, goal: Pose, share: F64) -> Pose {
  Pose {
    first_corner: @first_corner + (goal.first_corner - @first_corner) * share,
    last_corner: @last_corner + (goal.last_corner - @last_corner) * share,
    rotation: @rotation + (goal.rotation - @rotation) * share,
  }
}

// The pose in which each circle's radius is in inverse proportion to its bend.
pub fn true_pose(bends: [Int], rotation: F64) -> Pose {
  // The square of the side that faces a circle is in proportion to its bend plus the rim's.
  (a, b, c) = (F64(bends[1] + bends[rim]), F64(bends[2] + bends[rim]), F64(bends[3] + bends[rim]))
  Pose { first_corner: angle_facing(a, b, c), last_corner: angle_facing(c, a, b), rotation }
}

// The law of cosines, given the squares of the sides.
fn angle_facing(side: F64, left: F64, right: F64) -> F64 {
  ((left + right - side) / (2.0 * (left * right).sqrt())).acos()
}

pub fn place(equations: [Equation], pose: Pose) -> List<Disc> {
  (first, last) = (pose.first_corner, pose.last_corner)
  middle = half_turn - first - last

  // This keeps the average of the three directions still as the corners change.
  direction = pose.rotation + (last - first) * 2.0 / 3.0
  var discs: List<Disc> = [
    Disc { x: 0.0, y: 0.0, bend: -1.0 },
    against_rim(direction - 2.0 * last, first, middle, last),
    against_rim(direction, middle, first, last),
    against_rim(direction + 2.0 * first, last, first, middle),
  ]
  for equation in equations { discs.push(across(equation.trio, equation.twin, discs)) }

  discs
}

fn against_rim(direction: F64, own_corner: F64, left_corner: F64, right_corner: F64) -> Disc {
  bend = 1.0 + own_corner.sin() / (left_corner.sin() * right_corner.sin())
  distance = 1.0 - 1.0 / bend
  Disc { x: distance * direction.cos(), y: distance * direction.sin(), bend }
}

// The circle on the far side of a trio from `twin`. The rule of sums holds for each bend times its
// center, just as it does for the bends.
pub fn across(trio: Trio, twin: Int, discs: [Disc]) -> Disc {
  (a, b, c, d) = (discs[trio.a], discs[trio.b], discs[trio.c], discs[twin])
  bend = 2.0 * (a.bend + b.bend + c.bend) - d.bend
  x = 2.0 * (a.bend * a.x + b.bend * b.x + c.bend * c.x) - d.bend * d.x
  y = 2.0 * (a.bend * a.y + b.bend * b.y + c.bend * c.y) - d.bend * d.y
  Disc { x: x / bend, y: y / bend, bend }
}
