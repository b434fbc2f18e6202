// A seed gives several streams of random numbers, one for each job, so that no job moves another's.
// Players' puzzles, saves and links depend on these indexes, and on the order of each job's draws.
import random { Rng }

pub table Stream | index: Int {
  // The sketch's pose.
  sketch         | 0
  // Which gaps are filled. Before that a fresh puzzle draws how many, and after it a book puzzle
  // draws which bends to hide.
  growth         | 1
  // A fresh puzzle's first four bends.
  root           | 2
  // The givens that search.tests tried for a fresh puzzle.
  givens         | 3
}

pub fn Stream.start(self, seed: Int) -> Rng { random.stream(seed, @index) }
