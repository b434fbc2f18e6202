import test_tabs { css, open_tab }
import ./edition { printed }
import ./helpers/player { answer, choose, solve_first_puzzle }
import ./helpers/saves { saved_as, store_save }
import ./helpers/screen { labels, listed }

with test_tabs

test "the list shows what's solved and started, and only a solved puzzle has a picture" {
  tab = open_tab("/")
  is_helped = each(false, true)
  if is_helped { tab.click("Hint") }
  solve_first_puzzle(tab)
  tab.click("Next puzzle")
  answer(tab, "A", "3")
  tab.click("Puzzles")
  expect tab.is_visible("1 of 32 packings revealed")
  expect tab.is_visible(if is_helped { "Puzzle 1, solved" } else { "Puzzle 1, solved with a star" })
  expect tab.count(css(".star")) == if is_helped { 0 } else { 1 }
  expect tab.is_visible("Puzzle 2, started") and tab.count(css(".thumbnail")) == 1
  expect tab.texts(css(".tile")) == List.filled_by(32, i => "{i + 1}")

  // Circle C has a bend of 3 in a rim of -2, so it's two thirds of the rim's 480.
  radius = tab.attribute(css(".thumbnail .bead:nth-of-type(3) circle"), "r")?.to_float()
  expect radius?.round() == 320.0
}

test "a save that only says it's solved gets no picture and no star" {
  (bend, tile) = each((20, "Puzzle 1"), (10, "Puzzle 1, started"))
  tab = open_tab("/")
  store_save(tab, [saved_as(1, [(4, bend)], fields: `,"is_solved":true`)])
  tab.visit("/")
  expect tab.texts(css("h2")) == ["Puzzle 1 One equation"]
  tab.click("Puzzles")
  expect tab.is_visible("0 of 32 packings revealed") and tab.is_visible(tile)
  expect tab.count(css(".thumbnail")) == 0 and tab.count(css(".star")) == 0
}

test "an older save with every answer is solved, whatever it says" {
  tab = open_tab("/")
  fields = `,"slips":0,"was_helped":false,"is_solved":` + each("true", "false")
  store_save(tab, [saved_as(1, [(4, 10), (6, 19), (5, 7)], fields: fields)])
  tab.visit("/")
  expect tab.texts(css("h2")) == ["Puzzle 2 One equation"]
  tab.click("Puzzles")
  expect tab.is_visible("Puzzle 1, solved with a star") and tab.count(css(".thumbnail")) == 1
}

test "a puzzle that was replaced doesn't inherit the old one's answers, slips or hints" {
  tab = open_tab("/?puzzle=25")
  fields = `,"slips":2,"was_helped":true,"is_solved":true`
  store_save(tab, [saved_as(25, [(0, -11)], fields: fields)])
  tab.reload()
  expect labels(tab) == printed(25).labels and tab.is_disabled("Start over")
}

test "nothing follows from a large puzzle to a small one, and Back returns" {
  tab = open_tab("/?puzzle=32")
  choose(tab, "Q")
  tab.click(css(".pin"))
  tab.type("Bend of Q", "21")
  tab.click("Puzzles")
  tab.click("Puzzle 1")
  expect tab.value("Bend of D") == "" and listed(tab) == ["6 + D = 2 × (−2 + 7 + 3)"]
  tab.back()
  expect tab.texts(css("h2")) == ["Puzzle 32 All together"]
}

test "an address that names no real puzzle opens the first that's unsolved" {
  tab = open_tab("/")
  solve_first_puzzle(tab)
  tab.reload()
  expect tab.texts(css("h2")) == ["Puzzle 1 One equation"]
  for address in ["/", "/?puzzle=33", "/?puzzle=0", "/?puzzle=x"] {
    tab.visit(address)
    expect tab.texts(css("h2")) == ["Puzzle 2 One equation"]
  }
}

test "starting over asks first, and then clears this puzzle alone" {
  tab = open_tab("/?puzzle=2")
  answer(tab, "A", "3")
  tab.visit("/?puzzle=1")
  answer(tab, "D", "10")
  tab.click("Start over")
  tab.click("Cancel")
  expect labels(tab) == "−2 7 6 3 10 ? ?9"
  tab.click("Start over")
  tab.click("Clear it")
  expect labels(tab) == "−2 7 6 3 ?0 ? ?9" and tab.is_visible("Bend of D")
  tab.visit("/?puzzle=2")
  expect labels(tab) == "−1 3 2 2 ? ? 6 ?4"
}
