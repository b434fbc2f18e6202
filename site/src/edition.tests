// The book as players have it, read from golden/book.txt without any help from the setter.
const golden: [u8] = embed "golden/book.txt"

// One line of the file. Its parts are separated by bars, and their items by spaces.
pub data Printed {
  save_key: Text,
  // What each circle shows at the start, which is its bend or its clue.
  labels: Text,
  bends: Text,
  // The three circles that each one after the fourth lies between.
  trios: Text,
  // The sketch's two corners and its rotation, in radians.
  pose: Text,
}

pub fn printed(number: Int) -> Printed {
  text = golden.utf8_lossy()
  line = text.lines().filter(it => not it.starts_with("#"))[number - 1]
  [save_key, labels, bends, trios, pose] = line.split_text(" | ").list() else panic("a bad line")
  Printed { save_key, labels, bends, trios, pose }
}

pub fn Printed.true_bends(self) -> List<Int> {
  @bends.replace("−", "-").split(' ').list().map(word => word.to_int() else panic("a bad bend"))
}

pub fn Printed.key(self) -> Int { @save_key.to_int() else panic("a bad key") }
