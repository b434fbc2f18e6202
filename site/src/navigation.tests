// Which puzzle an address opens, and going from one puzzle to another.
import test_tabs { BrowserTab, css, open_tab }
import ./helpers/player { choose, solve_first_puzzle }
import ./helpers/screen { heading, listed }

with test_tabs

fn pin_type_and_pick_the_same_puzzle(tab: BrowserTab) {
  tab.click("Pin B + D")
  choose(tab, "F")
  tab.type("Bend of F", "1")
  tab.click("Puzzles")
  tab.click("Puzzle 1")
}

test "picking the open puzzle keeps its typing and pins, which a reload doesn't" {
  tab = open_tab("/?puzzle=1")
  pin_type_and_pick_the_same_puzzle(tab)
  expect tab.is_focused("Bend of F") and tab.value("Bend of F") == "1" and listed(tab).size == 2
  tab.reload()
  choose(tab, "F")
  expect tab.value("Bend of F") == "" and listed(tab).size == 1
}

test "picking the open puzzle adds no step for Back" {
  tab = open_tab("/?puzzle=5")
  tab.visit("/?puzzle=1")
  pin_type_and_pick_the_same_puzzle(tab)
  tab.back()
  expect tab.address() == "/?puzzle=5"
}

test "nothing follows from a large puzzle to a small one, and Back returns" {
  tab = open_tab("/?puzzle=32")
  choose(tab, "Q")
  tab.click(css(".pin"))
  tab.type("Bend of Q", "21")
  tab.click("Puzzles")
  tab.click("Puzzle 1")
  expect tab.value("Bend of D") == "" and listed(tab) == ["6 + D = 2 × (−2 + 7 + 3)"]
  tab.back()
  expect tab.texts(css("h2")) == ["Puzzle 32 All together"]
}

test "an address that names no real puzzle opens the first that's unsolved" {
  tab = open_tab("/")
  solve_first_puzzle(tab)
  tab.reload()
  expect tab.texts(css("h2")) == ["Puzzle 1 One equation"]
  for address in ["/", "/?puzzle=33", "/?puzzle=0", "/?puzzle=x"] {
    tab.visit(address)
    expect tab.texts(css("h2")) == ["Puzzle 2 One equation"]
  }
}

test "a real book puzzle wins the address, and one that names no real puzzle opens the book" {
  tab = open_tab("/")
  for name in ["0-1", "5-1", "1-0", "1-1000", "3", "x", ""] {
    tab.visit("/?fresh={name}")
    expect heading(tab) == "Puzzle 1 One equation" and tab.address() == "/?puzzle=1"
  }

  tab.visit("/?puzzle=17&fresh=1-1")
  expect heading(tab) == "Puzzle 17 Two equations"
  tab.visit("/?puzzle=33&fresh=1-1")
  expect heading(tab) == "Fresh puzzle 1 One equation"
}
