import test_tabs { css, open_tab }

with test_tabs

test "the first screen shows the givens, and a clue in each blank" {
  tab = open_tab("/")
  expect tab.texts(css("h2")) == ["Puzzle 1 One equation"]
  expect tab.texts(css(".board .letter")) == ["R", "A", "B", "C", "D", "E", "F"]
  expect tab.texts(css(".board .bend")) == ["−2", "7", "6", "3", "?0", "?", "?9"]
  expect tab.is_visible("3 to find")
}
