import test_tabs { open_tab }
import ./helpers/player { answer, choose }
import ./helpers/screen { listed, traced }

with test_tabs

test "the first screen has an equation to try, and the drawing shows its circles" {
  tab = open_tab("/")
  expect listed(tab) == ["6 + D = 2 × (−2 + 7 + 3)"]
  expect traced(tab) == "BD around RAC"
}

test "a circle lists each unfinished equation that it's in, and any of them can be traced" {
  tab = open_tab("/")
  answer(tab, "D", "10")
  choose(tab, "B")
  expect listed(tab) == ["7 + E = 2 × (−2 + 6 + 3)", "3 + F = 2 × (−2 + 7 + 6)"]
  expect traced(tab) == "AE around RBC"
  tab.click(test_tabs.css(".line:last-child .equation"))
  expect traced(tab) == "CF around RAB"
  choose(tab, "D")
  expect tab.is_visible("They're all complete. Choose a blank circle.")
  expect traced(tab) == " around "
}

test "a pinned equation stays in view until it's unpinned or finished" {
  tab = open_tab("/")
  tab.click("Pin B + D")
  expect listed(tab).size == 1
  choose(tab, "E")
  expect listed(tab) == ["7 + E = 2 × (−2 + 6 + 3)", "6 + D = 2 × (−2 + 7 + 3)"]
  if each(true, false) { tab.click("Pin B + D") } else { answer(tab, "D", "10") }
  expect listed(tab) == ["7 + E = 2 × (−2 + 6 + 3)"]
}
