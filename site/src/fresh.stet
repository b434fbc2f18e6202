// The fresh puzzles. Finding one that needs just its chapter's techniques can take thousands of
// tries, so fresh.txt lists the seeds and givens that do. Any change to what a seed grows would
// change the puzzles that players have.
import ./chapter { Chapter }
import ./layout { Pose }
import ./notation { letter }
import ./packing { Packing, Root }
import ./puzzle { Puzzle }
import ./setter { grow_packing, sketch_pose }
import ./streams { Stream }

// How many each chapter has.
pub const fresh_count = 999

pub type FreshNumber = Int where 1 <= it <= fresh_count

// What fresh.txt says of one puzzle: its seed, and the letters of its givens, as in "12:RACF".
pub data Listing { seed: Int, givens: Text }

const list_file: [u8] = embed "fresh.txt"
const listings: List<Listing> = read_listings(list_file.utf8_lossy())

fn read_listings(text: Str) -> List<Listing> {
  var found = List<Listing>()
  for line in text.lines() {
    if not line.starts_with("#") { found.extend(line.words().list()[1..].map(read_listing)) }
  }

  found
}

fn read_listing(word: Str) -> Listing {
  (seed, some(givens)) = word.cut(':') else panic("a listing ends with its givens")
  Listing { seed: seed.to_int() else panic("a listing begins with its seed"), givens }
}

pub fn listing_for(chapter: Chapter, number: FreshNumber) -> read Listing {
  listings[Int(chapter) * fresh_count + number - 1]
}

pub fn seed_for(chapter: Chapter, number: FreshNumber) -> Int { listing_for(chapter, number).seed }

// A puzzle without its steps, which is enough to check a save against, and far quicker to make.
pub data Outline { packing: Packing, is_given: List<Bool> }
  where is_given.size == packing.bends.size

pub fn outline_for(chapter: Chapter, number: FreshNumber) -> Outline {
  Listing { seed, givens } = listing_for(chapter, number)
  packing = packing_for(chapter, seed)
  is_given = List.filled_by(packing.bends.size, circle => givens.contains(letter(circle)))
  Outline { packing, is_given }
}

pub fn puzzle_for(chapter: Chapter, number: FreshNumber) -> Puzzle {
  outline = outline_for(chapter, number)
  Puzzle.with_givens(outline.packing, outline.is_given)
    else panic("every listed puzzle can be finished")
}

// Past these, few packings fit 16 circles into three digits, or look well in their true sizes.
const largest_rim = 40
const max_root_smallness = 5

// Each packing within those limits, once, and none that's a multiple of another. The book's are
// among them, so that replacing a puzzle there can't move the rest. No listed seed picks one.
pub const roots: List<Root> = list_roots()

fn list_roots() -> List<Root> {
  var found = List<Root>()
  for size in 1..=largest_rim {
    largest = max_root_smallness * size
    for a in size + 1..=largest {
      for b in a..=largest {
        // Descartes' theorem is a quadratic in the fourth bend, and this takes its lesser answer.
        square = a * b - size * (a + b)
        if square < 0 or square.isqrt().pow(2) != square { continue }
        c = a + b - size - 2 * square.isqrt()
        if b <= c <= largest and size.gcd(a).gcd(b).gcd(c) == 1 {
          found.push(Root([-size, a, b, c]))
        }
      }
    }
  }

  found
}

// The inner three are shuffled, so that their letters don't tell which is largest.
pub fn root_for(seed: Int) -> Root {
  var rng = Stream.root.start(seed)
  var bends = roots[rng.below(roots.size)].bends()
  rng.shuffle(edit bends[1..])
  Root(bends)
}

table circle_range(chapter: Chapter) -> (Int, Int) {
  :one_equation or :last_digits   => (9, 12)
  :two_equations or :all_together => (11, 16)
}

pub fn packing_for(chapter: Chapter, seed: Int) -> Packing {
  grow(chapter, seed, sketch_pose(seed))
}

fn grow(chapter: Chapter, seed: Int, sketch: Pose) -> Packing {
  var rng = Stream.growth.start(seed)
  (fewest, most) = circle_range(chapter)
  circles = fewest + rng.below(most - fewest + 1)
  grow_packing(root_for(seed), circles, sketch, edit rng)
}
