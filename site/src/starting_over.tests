import test_tabs { css, open_tab }
import ./helpers/player { answer, solve_first_puzzle, start_over }

with test_tabs

test "starting over gives the star back, after a slip and a hint" {
  tab = open_tab("/?puzzle=1")
  answer(tab, "D", "20")
  tab.click("Hint")
  start_over(tab)
  solve_first_puzzle(tab)
  expect tab.is_visible("Solved, with no hints and no slips.") and tab.count(css(".score svg")) == 1
}
