// Going from one puzzle to another.
import test_tabs { BrowserTab, open_tab }
import ./helpers/player { choose }
import ./helpers/screen { listed }

with test_tabs

fn pin_type_and_pick_the_same_puzzle(tab: BrowserTab) {
  tab.click("Pin B + D")
  choose(tab, "F")
  tab.type("Bend of F", "1")
  tab.click("Puzzles")
  tab.click("Puzzle 1")
}

test "picking the open puzzle keeps its typing and pins, which a reload doesn't" {
  tab = open_tab("/?puzzle=1")
  pin_type_and_pick_the_same_puzzle(tab)
  expect tab.is_focused("Bend of F") and tab.value("Bend of F") == "1" and listed(tab).size == 2
  tab.reload()
  choose(tab, "F")
  expect tab.value("Bend of F") == "" and listed(tab).size == 1
}

test "picking the open puzzle adds no step for Back" {
  tab = open_tab("/?puzzle=5")
  tab.visit("/?puzzle=1")
  pin_type_and_pick_the_same_puzzle(tab)
  tab.back()
  expect tab.address() == "/?puzzle=5"
}
