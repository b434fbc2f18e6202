import test_tabs { css, open_tab }
import ./helpers/player { answer, choose }
import ./helpers/screen { labels, reply }

with test_tabs

test "a right answer fills its circle, and moves on to the next blank" {
  tab = open_tab("/")
  answer(tab, "D", " 10 ")
  expect labels(tab) == "−2 7 6 3 10 ? ?9"
  expect reply(tab) == "Yes, D is 10." and tab.is_visible("2 to find")
  expect tab.is_focused("Bend of E") and tab.value("Bend of E") == ""
}

test "each kind of mistake is explained, and fills nothing" {
  tab = open_tab("/")
  for (typed, expected) in [
    ("", "Type a whole number."),
    ("10.0", "Type a whole number."),
    ("-10", "Only the rim has a negative bend."),
    ("11", "Look at the clue: D has 2 digits and ends in 0."),
    ("100", "Look at the clue: D has 2 digits and ends in 0."),
    ("20", "D isn't 20. The pair would total 26, and twice the trio 16."),
  ] {
    answer(tab, "D", typed)
    expect reply(tab) == expected
    expect labels(tab) == "−2 7 6 3 ?0 ? ?9"
  }
}

test "a half-typed answer stays while its circle is chosen, and doesn't follow to another" {
  tab = open_tab("/")
  tab.type("Bend of D", "1")
  choose(tab, "D")
  expect tab.value("Bend of D") == "1"
  choose(tab, "F")
  expect tab.value("Bend of F") == ""
}

test "a given can be looked at, but not changed" {
  tab = open_tab("/")
  choose(tab, "R")
  expect tab.value("Bend of R") == "−2" and tab.is_disabled("Check")
}

test "the keyboard alone can choose a circle, move between blanks and answer" {
  tab = open_tab("/")
  tab.press_in(css("#circle-E"), "enter")
  expect tab.is_focused("Bend of E") and reply(tab) == ""
  for key in ["up", "up", "down", "1", "0", "enter"] { tab.press(key) }

  expect labels(tab) == "−2 7 6 3 10 ? ?9"
}

test "a slip's reply gives an equation's two sides only if the guess completes one" {
  tab = open_tab("/?puzzle=2")
  answer(tab, "D", "5")
  expect reply(tab) == "D isn't 5."
  answer(tab, "A", "3")
  answer(tab, "D", "5")
  expect reply(tab) == "D isn't 5. The pair would total 7, and twice the trio 8."
}
