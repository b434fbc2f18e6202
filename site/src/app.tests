import test_tabs { css, open_blank_tab, open_tab, wait }
import ./edition { printed }
import ./helpers/player { answer, hint_buttons, open_on_phone, type_at_the_focus }
import ./helpers/screen { labels, listed }

with test_tabs

test "the first screen shows the givens, and a clue in each blank" {
  tab = open_tab("/")
  expect tab.texts(css("h2")) == ["Puzzle 1 One equation"]
  expect tab.texts(css(".board .letter")) == ["R", "A", "B", "C", "D", "E", "F"]
  expect tab.texts(css(".board .bend")) == ["−2", "7", "6", "3", "?0", "?", "?9"]
  expect tab.is_visible("3 to find")
}

test "puzzle 1 is solved just as README.md tells a newcomer" {
  tab = open_tab("/?puzzle=1")
  for (equation, keys) in [
    ("6 + D = 2 × (−2 + 7 + 3)", "10"),
    ("7 + E = 2 × (−2 + 6 + 3)", "7"),
    ("3 + F = 2 × (−2 + 7 + 6)", "19"),
  ] {
    expect listed(tab) == [equation]
    type_at_the_focus(tab, keys)
  }

  expect tab.is_visible("Solved, with no hints and no slips.") and tab.count(css(".score svg")) == 1
}

// The setter uses floats, so this checks that the page's JavaScript sets the same book.
test "every puzzle opens with its own givens and clues" {
  set_time_limit(2m)
  tab = open_blank_tab()
  for number in 1..=32 {
    tab.visit("/?puzzle={number}")
    expect labels(tab) == printed(number).labels
  }
}

test "reading the guide leaves a half-typed answer alone" {
  tab = open_tab("/")
  tab.type("Bend of D", "1")
  tab.click("How to play")
  expect tab.is_visible("2 + 6 = 2 × (−1 + 2 + 3)")
  tab.press("escape")
  expect tab.count(css("dialog")) == 0 and tab.value("Bend of D") == "1"
}

test "on a phone, a hint isn't hidden by the keypad, and the ending isn't scrolled away" {
  tab = open_on_phone("/", 360, 740)
  answer(tab, "D", "10")
  answer(tab, "E", "7")
  expect tab.bounding_box(css("h1")).y >= 0.0
  for button in hint_buttons {
    tab.tap(button)
    wait(1s)
    hint = tab.bounding_box(css(".hint"))
    expect hint.y + hint.height <= tab.bounding_box(css(".entry")).y
  }

  tab.tap("Check")
  wait(200ms)
  expect tab.bounding_box(css(".board.solved")).y >= 0.0
}

test "in a narrow window, Tab doesn't stop on an equation that's hidden by the answer" {
  tab = open_blank_tab()
  tab.resize(800, 800)
  tab.visit("/?puzzle=32")
  tab.press_in("Hint", "tab")
  wait(1s)
  expect not tab.bounding_box(css(".equation:focus")).overlaps(tab.bounding_box(css(".entry")))
}

test "the answer bar covers nothing that Tab stops on, with or without a keypad or a hint" {
  set_time_limit(2m)
  tab = open_blank_tab()
  if each(false, true) { tab.add_touch_screen() }
  tab.resize(800, 800)
  tab.visit("/?puzzle=17")
  if each(false, true) { tab.click("Hint") }
  tab.focus("Puzzles")
  var stops = 0
  while tab.count(css(":focus")) == 1 and stops < 40 {
    if tab.count(css(".entry :focus")) == 0 {
      expect not tab.bounding_box(css(":focus")).overlaps(tab.bounding_box(css(".entry")))
    }

    tab.press("tab")
    stops += 1
  }

  expect stops >= 20
}

test "random use never breaks the page" {
  set_time_limit(2m)
  tab = open_tab("/?puzzle={each(1, 10, 32)}")
  tab.run_random_steps(80)
}

test "random use of a fresh puzzle never breaks the page" {
  set_time_limit(2m)
  tab = open_tab("/?fresh=4-999")
  tab.run_random_steps(80)
}
