// A packing of touching circles, as whole numbers. Circles are numbered in the order that they were
// added, and circle 0 is the rim, which encloses the rest.

pub const rim = 0

// Descartes' theorem: four circles can all touch each other only if their bends pass this test.
pub spec fn can_all_touch(a: Int, b: Int, c: Int, d: Int) -> Bool {
  (a + b + c + d) * (a + b + c + d) == 2 * (a * a + b * b + c * c + d * d)
}

// The bends of the rim and of the three largest circles inside it.
pub data Root { outer: i16, a: i16, b: i16, c: i16 }
  where outer < 0
    and outer + min(a, min(b, c)) > 0
    and (outer + a + b + c) * (outer + a + b + c) == 2 * (outer * outer + a * a + b * b + c * c)
    and outer + a + b + c >= 2 * max(a, max(b, c))

// The rim's bend comes first.
pub fn Root.new(bends: [Int]) -> Root {
  require bends.size == 4

  Root { outer: i16(bends[0]), a: i16(bends[1]), b: i16(bends[2]), c: i16(bends[3]) }
}

pub fn Root.bends(self) -> List<Int> { [@outer, @a, @b, @c] }

// Three circles that touch each other.
pub data Trio { a: Size, b: Size, c: Size } where a < b < c

pub fn Trio.circles(self) -> List<Size> { [@a, @b, @c] }

pub fn Trio.has(self, circle: Int) -> Bool { circle == @a or circle == @b or circle == @c }

// The empty space on one side of a trio. `twin` is the circle that touches all three on the other.
pub data Gap { trio: Trio, twin: Size } where not trio.has(twin)

// A gap that `circle` has filled. It says that twin + circle = 2 × (the trio's sum).
pub data Equation { trio: Trio, twin: Size, circle: Size }
  where not trio.has(twin) and trio.c < circle and twin < circle

pub fn Equation.pair(self) -> List<Size> { [@twin, @circle] }

pub fn Equation.circles(self) -> List<Size> { [@twin, @circle, @trio.a, @trio.b, @trio.c] }

pub fn Equation.has(self, circle: Int) -> Bool { @weight(circle) != 0 }

// How many times a circle counts, when the equation is written as pair − 2 × trio = 0.
pub fn Equation.weight(self, circle: Int) -> Int {
  if @trio.has(circle) { -2 } else if circle == @twin or circle == @circle { 1 } else { 0 }
}

pub spec fn holds(equation: Equation, bends: [Int]) -> Bool {
  Equation { trio, twin, circle } = equation
  circle < bends.size
    and bends[twin] + bends[circle] == 2 * (bends[trio.a] + bends[trio.b] + bends[trio.c])
}

spec fn touches_all(trio: Trio, circle: Size, bends: [Int]) -> Bool {
  trio.c < bends.size
    and circle < bends.size
    and can_all_touch(bends[trio.a], bends[trio.b], bends[trio.c], bends[circle])
}

// The circle that would fill this gap is no larger than any of the three round it.
spec fn narrows(gap: Gap, bends: [Int]) -> Bool {
  if gap.trio.c >= bends.size or gap.twin >= bends.size { return false }
  (a, b, c) = (bends[gap.trio.a], bends[gap.trio.b], bends[gap.trio.c])
  bend = 2 * (a + b + c) - bends[gap.twin]
  bend >= a and bend >= b and bend >= c
}

pub type Packing {
  pub readonly bends: List<Int>,
  pub readonly equations: List<Equation>,
  pub readonly gaps: List<Gap>,
}
  claim @bends.size == @equations.size + 4
  claim every i, equation in @equations { equation.circle == i + 4 }
  // The rim is negative, and every other circle is positive and smaller than the rim.
  claim @bends[rim] < 0 and every circle in 1..@bends.size { @bends[circle] > -@bends[rim] }
  // The rule of sums.
  claim every equation in @equations { holds(equation, @bends) }
  // The packing is real: the first four can touch, and so can each later circle and its trio.
  claim can_all_touch(@bends[0], @bends[1], @bends[2], @bends[3])
  claim every equation in @equations { touches_all(equation.trio, equation.circle, @bends) }
  claim every gap in @gaps {
    touches_all(gap.trio, gap.twin, @bends) and narrows(gap, @bends)
  }

fn gap_between(a: Size, b: Size, c: Size, twin: Size) -> Gap {
  Gap { trio: Trio { a, b, c }, twin }
}

pub fn Packing.new(root: Root) -> Packing {
  claim result.bends == [root.outer, root.a, root.b, root.c]

  Packing {
    bends: [root.outer, root.a, root.b, root.c],
    equations: [],
    gaps: [
      gap_between(0, 1, 2, 3),
      gap_between(0, 2, 3, 1),
      gap_between(0, 1, 3, 2),
      gap_between(1, 2, 3, 0),
    ],
  }
}

fn Packing.bend_in(self, gap: Gap) -> Int {
  2 * (@bends[gap.trio.a] + @bends[gap.trio.b] + @bends[gap.trio.c]) - @bends[gap.twin]
}

// Puts a circle in one of the gaps, which leaves three smaller gaps round it.
pub fn Packing.fill(edit self, gap_index: Int) {
  gap = copy @gaps[gap_index]
  bend = @bend_in(gap)
  circle = @bends.size
  Trio { a, b, c } = gap.trio

  @bends.push(bend)
  @equations.push(Equation { trio: gap.trio, twin: gap.twin, circle })
  @gaps[gap_index] = gap_between(a, b, circle, c)
  @gaps.push(gap_between(a, c, circle, b))
  @gaps.push(gap_between(b, c, circle, a))
}

// Adds every circle whose bend is at most `max_bend`.
pub fn Packing.fill_up_to(edit self, max_bend: Int) {
  var at = 0
  while at < @gaps.size {
    if @bend_in(@gaps[at]) <= max_bend { @fill(at) } else { at += 1 }
  }
}
