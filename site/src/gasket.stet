// A packing with its gaps filled far past the puzzle, which is the reward for solving it.
import ./packing { Packing, rim }

// The bends of any one packing leave only six or eight different remainders on division by this.
pub const modulus = 24

// This gives about 500 circles, the smallest of which are a few pixels wide.
pub const full_fineness = 240

pub type Gasket { pub readonly packing: Packing, pub readonly remainders: List<Int> }

// Its smallest circles are `fineness` times smaller than the rim.
pub fn Gasket.new(take packing: Packing, fineness: Int) -> Gasket {
  packing.fill_up_to(-packing.bends[rim] * fineness)
  remainders = List
    .filled_by(modulus, remainder => remainder)
    .filter(remainder => packing.bends.any(bend => bend.floor_mod(modulus) == remainder))
  Gasket { packing, remainders }
}

// Circles share a color if their bends leave the same remainder.
pub fn Gasket.color(self, circle: Int) -> Int {
  @remainders.find(@packing.bends[circle].floor_mod(modulus))
    else panic("every remainder is listed")
}

// How many times smaller than the rim a circle really is.
pub fn Gasket.smallness(self, circle: Int) -> F64 {
  F64(@packing.bends[circle]) / F64(-@packing.bends[rim])
}
