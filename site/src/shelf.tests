import test_tabs { BrowserTab, css, open_tab }
import ./fresh { FreshNumber }
import ./helpers/player { answer, fill, solve_first_puzzle, start_over }
import ./helpers/puzzles { blanks_of, book_ids, fresh_ids }
import ./helpers/saves { open_with_save, saved_as, solved }
import ./helpers/screen { heading }

with test_tabs

test "the list shows what's solved and started, and only a solved puzzle has a picture" {
  tab = open_tab("/")
  is_helped = each(false, true)
  if is_helped { tab.click("Hint") }
  solve_first_puzzle(tab)
  tab.click("Next puzzle")
  answer(tab, "A", "3")
  tab.click("Puzzles")
  expect tab.is_visible("1 of 32 packings revealed")
  expect tab.is_visible(if is_helped { "Puzzle 1, solved" } else { "Puzzle 1, solved with a star" })
  expect tab.count(css(".star")) == if is_helped { 0 } else { 1 }
  expect tab.is_visible("Puzzle 2, started") and tab.count(css(".thumbnail")) == 1
  expect tab.texts(css(".tile")) == List.filled_by(32, i => "{i + 1}")

  // Circle C has a bend of 3 in a rim of -2, so it's two thirds of the rim's 480.
  radius = tab.attribute(css(".thumbnail .bead:nth-of-type(3) circle"), "r")?.to_float()
  expect radius?.round() == 320.0
}

fn in_chapter(place: Int, selector: Str) -> Text {
  css(".shelf section:nth-of-type({place}) .fresh {selector}")
}

fn solve(tab: BrowserTab, place: Int, number: Int) {
  tab.visit("/?fresh={place}-{number}")
  fill(tab, blanks_of(:fresh(Chapter.all[place - 1], FreshNumber(number))))
}

test "a chapter counts its fresh puzzles apart from the book's, and gives them tiles" {
  set_time_limit(2m)
  tab = open_with_save("/?fresh=1-4", [])
  (circle, bend) = blanks_of(:fresh(:one_equation, 4)).last() else panic("it has blanks")
  fill(tab, [(circle, bend + 10)])
  for number in [4, 1, 2] { solve(tab, 1, number) }

  tab.visit("/?fresh=1-7")
  fill(tab, blanks_of(:fresh(:one_equation, 7))[..1])
  tab.click("Puzzles")
  expect tab.is_visible("0 of 32 packings revealed")
  expect tab.texts(css(".tally")) == ["3 fresh solved, 2 with a star"]
  expect tab.texts(in_chapter(1, ".tile")) == ["1", "2", "4", "7"]
  expect tab.texts(css(".tile:has(.thumbnail)")) == ["1", "2", "4"]
  expect tab.texts(css(".tile:has(.star)")) == ["1", "2"]
  expect tab.texts(css(".tile[aria-current=true]")) == ["7"]
  expect tab.is_visible("Fresh puzzle 4, solved") and tab.is_visible("Fresh puzzle 7, started")

  // In the first, circle A has a bend of 58 in a rim of -33.
  drawn = tab.attribute(in_chapter(1, ".tile:first-child .bead:first-of-type circle"), "r")
  expect drawn?.to_float()?.is_near(480.0 * 33.0 / 58.0, 1e-6) == true

  tab.click(in_chapter(1, ".row button"))
  expect heading(tab) == "Fresh puzzle 3 One equation" and tab.count(css("dialog")) == 0
  fill(tab, blanks_of(:fresh(:one_equation, 3)))
  tab.click("Next puzzle")
  expect tab.address() == "/?fresh=1-5"
  tab.click("Puzzles")
  tab.click("Fresh puzzle 7, started")
  expect tab.address() == "/?fresh=1-7"
}

test "the next puzzle goes round from 999, and only the eight highest have tiles" {
  set_time_limit(2m)
  tab = open_with_save("/", [])
  for number in [1, 999] { solve(tab, 4, number) }

  tab.click("Next puzzle")
  expect tab.address() == "/?fresh=4-2"
  for number in 2..=9 { solve(tab, 4, number) }

  tab.click("Puzzles")
  expect tab.texts(in_chapter(4, ".tile")) == ["3", "4", "5", "6", "7", "8", "9", "999"]
  expect tab.texts(in_chapter(4, ".tally")) == ["10 fresh solved, 10 with a star"]
}

test "a slip or a hint alone doesn't start a fresh puzzle, and starting over takes its tile" {
  tab = open_tab("/?fresh=1-1")
  tab.click("Hint")
  answer(tab, "B", "68")
  other = open_tab("/")
  other.click("Puzzles")
  expect other.count(css(".fresh .tile")) == 0
  answer(tab, "B", "78")
  expect other.texts(css(".fresh .tile")) == ["1"]
  start_over(tab)
  expect other.count(css(".fresh .tile")) == 0
}

// The answers come from native code, so this shows that the page's JavaScript grows the same.
test "the page counts every fresh puzzle as solved by its own answers" {
  set_time_limit(3m)
  tab = open_with_save("/", solved(Chapter.all.flat_map(chapter => fresh_ids(chapter))))
  tab.click("Puzzles")
  expect tab.texts(css(".tally")) == List.filled(4, "999 fresh solved, 999 with a star")
  expect tab.is_visible("0 of 32 packings revealed") and tab.count(css(".thumbnail")) == 32
}

test "a full shelf fits a small phone, and nothing covers a tile's number" {
  set_time_limit(2m)
  ids = book_ids() + Chapter.all.flat_map(chapter => fresh_ids(chapter)[949..])
  tab = open_with_save("/?fresh=3-417", solved(ids) + [saved_as(3417, [(1, 68)])])
  tab.resize(320, 640)
  expect not tab.overflows_horizontally(css("html"))
  tab.click("Puzzles")
  shelf = tab.bounding_box(css("dialog"))
  expect shelf.x >= 0.0 and shelf.x + shelf.width <= 320.0
  expect not tab.overflows_horizontally(css("dialog"))
  title = tab.bounding_box(css("dialog h2"))
  expect tab.bounding_box("Close").x >= title.x + title.width
  (tags, tiles) = (tab.bounding_boxes(css(".tag")), tab.bounding_boxes(css(".tile")))
  expect tags.size == 64 and tiles.size == 64
  for i, tag in tags {
    expect tag.x >= shelf.x and tiles.count(tile => tile.overlaps(tag)) == 1
    expect tiles[i].x + tiles[i].width <= shelf.x + shelf.width
  }
}
