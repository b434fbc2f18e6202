// Names any puzzle, whether it's in the book or fresh.
import ./book { PuzzleNumber, puzzle_count }
import ./chapter { Chapter }
import ./fresh { FreshNumber, fresh_count }
import ./layout { Pose }
import ./packing { Root }
import ./puzzle { Puzzle }
import ./setter { make_puzzle, sketch_pose }

pub type PuzzleId = book(PuzzleNumber) | fresh(Chapter, FreshNumber)

// The puzzles that are numbered together: the book's, or one chapter's fresh ones.
pub type Series = book | fresh(Chapter)

pub fn Series.size(self) -> Int {
  if self is :book { puzzle_count } else { fresh_count }
}

pub fn Series.id(self, number: Int) -> PuzzleId {
  require 1 <= number <= @size()

  match self {
    :book => :book(PuzzleNumber(number))
    :fresh(chapter) => :fresh(chapter, FreshNumber(number))
  }
}

pub fn PuzzleId.series(self) -> Series {
  match self {
    :book(_) => :book
    :fresh(chapter, _) => :fresh(chapter)
  }
}

pub fn PuzzleId.number(self) -> Int {
  match self {
    :book(number) => number
    :fresh(_, number) => number
  }
}

pub fn PuzzleId.chapter(self) -> Chapter {
  match self {
    :book(number) => book.chapter_of(number)
    :fresh(chapter, _) => chapter
  }
}

pub fn PuzzleId.title(self) -> Text {
  if self is :book(_) { "Puzzle {@number()}" } else { "Fresh puzzle {@number()}" }
}

// The book's keys are all below 1000, and the third chapter's fresh puzzle 417 has 3417.
pub fn PuzzleId.save_key(self) -> Int {
  match self {
    :book(number) => book.save_key(number)
    :fresh(chapter, number) => 1000 * (Int(chapter) + 1) + number
  }
}

pub fn PuzzleId.puzzle(self) -> Puzzle {
  match self {
    :book(number) => make_puzzle(book.recipe_for(number))
    :fresh(chapter, number) => fresh.puzzle_for(chapter, number)
  }
}

pub fn PuzzleId.root(self) -> Root {
  match self {
    :book(number) => book.recipe_for(number).root
    :fresh(chapter, number) => fresh.root_for(fresh.seed_for(chapter, number))
  }
}

pub fn PuzzleId.sketch(self) -> Pose {
  sketch_pose(match self {
    :book(number) => book.recipe_for(number).seed
    :fresh(chapter, number) => fresh.seed_for(chapter, number)
  })
}
