// How the page's address is written and read. What goes in a link's `with` is up to link.stet.
import router
import ./book { PuzzleNumber }
import ./catalog { PuzzleId }
import ./chapter { Chapter }
import ./fresh { FreshNumber }
import ./next_puzzle { next_unsolved }
import ./progress { Progress }

pub fn address_of(id: PuzzleId) -> Href {
  match id {
    :book(number) => "?puzzle={number}"
    :fresh(chapter, number) => "?fresh={Int(chapter) + 1}-{number}"
  }
}

// The query of a link that carries a puzzle on.
pub fn link_to(id: PuzzleId, carried: Str) -> Text { "{address_of(id)}&with={carried}" }

// It's none if the address names no real puzzle.
pub fn id_in_address() -> PuzzleId? {
  read_book(router.query("puzzle") else "") else read_fresh(router.query("fresh") else "")
}

pub fn carried_in_address() -> Text? { router.query("with") }

pub fn id_to_open(progress: Progress) -> PuzzleId {
  id_in_address() else next_unsolved(progress, :book) else :book(1)
}

// Reads the "17" of `?puzzle=17`.
fn read_book(text: Str) -> PuzzleId? { :book(try PuzzleNumber.of(try text.to_int())) }

// Reads the "3-417" of `?fresh=3-417`.
fn read_fresh(text: Str) -> PuzzleId? {
  (place, some(number)) = text.cut('-') else return none
  chapter = try Chapter.all.get(try place.parse_digits(10) - 1)
  :fresh(chapter, try FreshNumber.of(try number.parse_digits(10)))
}
