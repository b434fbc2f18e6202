import test_tabs { css, open_tab }

with test_tabs

test "the first screen shows the givens, and a clue in each blank" {
  tab = open_tab("/")
  expect tab.texts(css("h2")) == ["Puzzle 1 One equation"]
  expect tab.texts(css(".board .letter")) == ["R", "A", "B", "C", "D", "E", "F"]
  expect tab.texts(css(".board .bend")) == ["−2", "7", "6", "3", "?0", "?", "?9"]
  expect tab.is_visible("3 to find")
}

test "reading the guide leaves a half-typed answer alone" {
  tab = open_tab("/")
  tab.type("Bend of D", "1")
  tab.click("How to play")
  expect tab.is_visible("2 + 6 = 2 × (−1 + 2 + 3)")
  tab.press("escape")
  expect tab.count(css("dialog")) == 0 and tab.value("Bend of D") == "1"
}
