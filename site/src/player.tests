// Steps that the page tests share.
import test_tabs { BrowserTab, css, open_blank_tab, wait }
import ./catalog { PuzzleId }
import ./notation { letter }

pub fn choose(tab: BrowserTab, name: Str) {
  // With no time between them, two clicks on a circle are a double click, which zooms in.
  wait(1s)
  tab.click(css("#circle-{name} .disc"))
}

pub fn answer(tab: BrowserTab, name: Str, typed: Str) {
  choose(tab, name)
  tab.type("Bend of {name}", typed)
  tab.click("Check")
}

pub fn start_over(tab: BrowserTab) {
  tab.click("Start over")
  tab.click("Clear it")
}

pub fn labels(tab: BrowserTab) -> Text { tab.texts(css(".board .bend")).join(" ") }

pub fn reply(tab: BrowserTab) -> Text { tab.texts(css("#reply")).join("") }

pub fn notice(tab: BrowserTab) -> Text { tab.texts(css("#notice")).join("") }

pub fn listed(tab: BrowserTab) -> List<Text> { tab.texts(css(".equation")) }

// The letters of the circles that are colored as the pair, and then as the trio.
pub fn traced(tab: BrowserTab) -> Text {
  pair = tab.texts(css(".board .pair .letter")).join("")
  trio = tab.texts(css(".board .trio .letter")).join("")
  "{pair} around {trio}"
}

pub fn solve_first_puzzle(tab: BrowserTab) {
  for (name, bend) in [("D", "10"), ("E", "7"), ("F", "19")] { answer(tab, name, bend) }
}

pub fn heading(tab: BrowserTab) -> Text { tab.texts(css(".heading h2")).join("") }

// Each blank's circle and bend.
pub fn blanks_of(id: PuzzleId) -> List<(Int, Int)> {
  puzzle = id.puzzle()
  circles = List.filled_by(puzzle.size(), circle => circle).filter(it => not puzzle.is_given[it])
  circles.map(circle => (Int(circle), puzzle.packing.bends[circle]))
}

pub fn fill(tab: BrowserTab, blanks: [(Int, Int)]) {
  for (circle, bend) in blanks { answer(tab, letter(circle), "{bend}") }
}

// One puzzle's part of a save.
pub fn saved_as(key: Int, blanks: [(Int, Int)]) -> Text {
  answers = blanks.map(((circle, bend)) => `{"circle":` + "{circle}" + `,"bend":` + "{bend}}")
  "[{key}," + `{"answers":[` + answers.join(",") + `],"slips":0,"was_helped":false}]`
}

pub fn solved(ids: [PuzzleId]) -> List<Text> {
  ids.map(id => saved_as(id.save_key(), blanks_of(id)))
}

pub fn open_with_save(address: Str, attempts: [Text]) -> BrowserTab {
  tab = open_blank_tab()
  tab.set_frame_rate(1)
  tab.store(:local, "progress", `{"attempts":[` + attempts.join(",") + "]}")
  tab.visit(address)
  tab
}

pub fn open_on_phone(address: Str, width: Int, height: Int) -> BrowserTab {
  tab = open_blank_tab()
  tab.add_touch_screen()
  tab.resize(width, height)
  tab.visit(address)
  tab
}
