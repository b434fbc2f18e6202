import test_tabs { css, open_tab }
import ./helpers/player { answer, choose, open_on_phone, start_over }
import ./helpers/saves { saved_as, store_save }
import ./helpers/screen { labels, reply }

with test_tabs

test "a right answer fills its circle, and moves on to the next blank" {
  tab = open_tab("/")
  answer(tab, "D", " 10 ")
  expect labels(tab) == "−2 7 6 3 10 ? ?9"
  expect reply(tab) == "Yes, D is 10." and tab.is_visible("2 to find")
  expect tab.is_focused("Bend of E") and tab.value("Bend of E") == ""
}

test "each kind of mistake is explained, and fills nothing" {
  tab = open_tab("/")
  for (typed, expected) in [
    ("", "Type a whole number."),
    ("10.0", "Type a whole number."),
    ("-10", "Only the rim has a negative bend."),
    ("11", "Look at the clue: D has 2 digits and ends in 0."),
    ("100", "Look at the clue: D has 2 digits and ends in 0."),
    ("20", "D isn't 20. The pair would total 26, and twice the trio 16."),
  ] {
    answer(tab, "D", typed)
    expect reply(tab) == expected
    expect labels(tab) == "−2 7 6 3 ?0 ? ?9"
  }
}

test "a half-typed answer stays while its circle is chosen, and doesn't follow to another" {
  tab = open_tab("/")
  tab.type("Bend of D", "1")
  choose(tab, "D")
  expect tab.value("Bend of D") == "1"
  choose(tab, "F")
  expect tab.value("Bend of F") == ""
}

test "a given can be looked at, but not changed" {
  tab = open_tab("/")
  choose(tab, "R")
  expect tab.value("Bend of R") == "−2" and tab.is_disabled("Check")
}

test "the keyboard alone can choose a circle, move between blanks and answer" {
  tab = open_tab("/")
  tab.press_in(css("#circle-E"), "enter")
  expect tab.is_focused("Bend of E") and reply(tab) == ""
  for key in ["up", "up", "down", "1", "0", "enter"] { tab.press(key) }

  expect labels(tab) == "−2 7 6 3 10 ? ?9"
}

test "answers outlast a reload, and two tabs share theirs" {
  (first, second) = (open_tab("/"), open_tab("/"))
  second.type("Bend of D", "2")
  answer(first, "D", "10")
  expect second.value("Bend of D") == "10" and second.is_disabled("Check")
  answer(second, "F", "19")
  first.reload()
  expect labels(first) == "−2 7 6 3 10 ? 19" and first.is_visible("Bend of E")
}

test "a reply doesn't go on giving a bend away once another tab starts over" {
  (first, second) = (open_tab("/"), open_tab("/"))
  answer(first, "D", "10")
  start_over(second)
  expect reply(first) == ""
}

test "a refusal goes when another tab fills its circle" {
  (first, second) = (open_tab("/"), open_tab("/"))
  answer(first, "D", "-10")
  answer(second, "D", "10")
  expect first.value("Bend of D") == "10" and reply(first) == ""
}

test "a damaged save can't put a wrong number in a circle" {
  tab = open_tab("/")
  store_save(tab, [saved_as(1, [(4, 20), (77, 1), (5, 7)], fields: "")])
  tab.reload()
  expect labels(tab) == "−2 7 6 3 ?0 7 ?9"
}

test "the puzzle can be played when the browser won't save" {
  tab = open_tab("/")
  tab.set_storage_full(true)
  answer(tab, "D", "10")
  answer(tab, "E", "7")
  expect labels(tab) == "−2 7 6 3 10 7 ?9"
  tab.click("Hint")
  expect tab.count(css(".hint")) == 1
}

test "on a phone, the page fits and the keypad can answer for the rim" {
  tab = open_on_phone("/?puzzle=32", 360, 740)
  tab.tap(css("#circle-R .disc"))
  for key in ["1", "5", "Check"] { tab.tap(key) }

  expect reply(tab) == "The rim encloses the others, so its bend is negative."
  for key in ["−", "Delete", "Delete", "Delete", "Delete", "−", "1", "5", "Check"] { tab.tap(key) }

  expect reply(tab) == "Yes, R is −15."
  expect not tab.overflows_horizontally(css("html"))
}

test "a slip's reply gives an equation's two sides only if the guess completes one" {
  tab = open_tab("/?puzzle=2")
  answer(tab, "D", "5")
  expect reply(tab) == "D isn't 5."
  answer(tab, "A", "3")
  answer(tab, "D", "5")
  expect reply(tab) == "D isn't 5. The pair would total 7, and twice the trio 8."
}
