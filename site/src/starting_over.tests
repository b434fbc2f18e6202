import test_tabs { css, open_tab }
import ./helpers/player { answer, solve_first_puzzle, start_over, take_whole_hint }
import ./helpers/screen { labels }

with test_tabs

test "starting over gives the star back, after a slip and a hint" {
  tab = open_tab("/?puzzle=1")
  answer(tab, "D", "20")
  tab.click("Hint")
  start_over(tab)
  solve_first_puzzle(tab)
  expect tab.is_visible("Solved, with no hints and no slips.") and tab.count(css(".score svg")) == 1
}

test "starting over asks first, and then clears this puzzle alone" {
  tab = open_tab("/?puzzle=2")
  answer(tab, "A", "3")
  tab.visit("/?puzzle=1")
  answer(tab, "D", "10")
  tab.click("Start over")
  tab.click("Cancel")
  expect labels(tab) == "−2 7 6 3 10 ? ?9"
  tab.click("Start over")
  tab.click("Clear it")
  expect labels(tab) == "−2 7 6 3 ?0 ? ?9" and tab.is_visible("Bend of D")
  tab.visit("/?puzzle=2")
  expect labels(tab) == "−1 3 2 2 ? ? 6 ?4"
}

test "starting a fresh puzzle over clears it in every tab, and leaves other puzzles alone" {
  tab = open_tab("/?fresh=2-1")
  answer(tab, "A", "81")
  tab.visit("/?puzzle=1")
  answer(tab, "D", "10")
  tab.visit("/?fresh=1-1")
  answer(tab, "B", "78")
  expect labels(tab) == "−33 58 78 91 ??4 ??4 115 ??7 ??6"

  second = open_tab("/?fresh=1-1")
  take_whole_hint(second)
  expect second.value(css("#bend")) == "214"
  tab.click("Start over")
  expect tab.is_visible("Start fresh puzzle 1 over?")
  tab.click("Clear it")
  tab.reload()
  for it in [tab, second] {
    expect labels(it) == "−33 58 ?8 91 ??4 ??4 115 ??7 ??6"
    expect it.value(css("#bend")) == "" and it.count(css(".hint")) == 0
  }

  tab.visit("/?fresh=2-1")
  expect labels(tab) == "−36 81 ??4 65 ??6 185 ??3 ??1 ??4 ??2"
  tab.visit("/?puzzle=1")
  expect labels(tab) == "−2 7 6 3 10 ? ?9"
}
