// Playing a fresh puzzle in the page.
import test_tabs { css, open_tab, wait }
import ./helpers/player { answer, hint_buttons, take_whole_hint }
import ./helpers/puzzles { blanks_of, book_ids, fresh_ids }
import ./helpers/saves { open_with_save, saved_as, solved }
import ./helpers/screen { heading, labels, sketched_radii, solved_radii }

with test_tabs

test "a fresh puzzle is the same in two browsers, and its hints lead to its true sizes" {
  (tab, other) = (open_tab("/?fresh=2-5"), open_tab("/?fresh=2-5", browser: "phone"))
  for it in [tab, other] {
    expect heading(it) == "Fresh puzzle 5 Last digits"
    expect labels(it) == "−?5 40 49 ?4 ?9 124 ?6 ??9 ??6 ?6 ??6 ??1"
  }

  true_radii = [40, 49, 24, 49, 124, 76, 249, 276, 76, 196, 241].map(
    bend => (480.0 * 15.0 / F64(bend)).to_fixed(3)
  )
  expect sketched_radii(tab) == sketched_radii(other) and sketched_radii(tab) != true_radii
  expect tab.is_visible("With two blanks, only one answer may fit both clues.")

  tab.set_frame_rate(1)
  for _ in 0..9 {
    take_whole_hint(tab)
    tab.click("Check")
  }

  expect tab.is_visible("Solved, with some help and no slips.")
  wait(6s)
  expect solved_radii(tab, 11) == true_radii
  tab.click("Next puzzle")
  expect tab.address() == "/?fresh=2-6" and heading(tab) == "Fresh puzzle 6 Last digits"
  expect tab.is_visible("Not to scale")
  tab.back()
  wait(6s)
  expect heading(tab) == "Fresh puzzle 5 Last digits" and solved_radii(tab, 11) == true_radii
  tab.reload()
  expect heading(tab) == "Fresh puzzle 5 Last digits" and tab.count(css(".board.solved")) == 1
}

test "starting a fresh puzzle over clears it in every tab, and leaves other puzzles alone" {
  tab = open_tab("/?fresh=2-1")
  answer(tab, "A", "81")
  tab.visit("/?puzzle=1")
  answer(tab, "D", "10")
  tab.visit("/?fresh=1-1")
  answer(tab, "B", "78")
  expect labels(tab) == "−33 58 78 91 ??4 ??4 115 ??7 ??6"

  second = open_tab("/?fresh=1-1")
  take_whole_hint(second)
  expect second.value(css("#bend")) == "214"
  tab.click("Start over")
  expect tab.is_visible("Start fresh puzzle 1 over?")
  tab.click("Clear it")
  tab.reload()
  for it in [tab, second] {
    expect labels(it) == "−33 58 ?8 91 ??4 ??4 115 ??7 ??6"
    expect it.value(css("#bend")) == "" and it.count(css(".hint")) == 0
  }

  tab.visit("/?fresh=2-1")
  expect labels(tab) == "−36 81 ??4 65 ??6 185 ??3 ??1 ??4 ??2"
  tab.visit("/?puzzle=1")
  expect labels(tab) == "−2 7 6 3 10 ? ?9"
}

test "a real book puzzle wins the address, and one that names no real puzzle opens the book" {
  tab = open_tab("/")
  for name in ["0-1", "5-1", "1-0", "1-1000", "3", "x", ""] {
    tab.visit("/?fresh={name}")
    expect heading(tab) == "Puzzle 1 One equation" and tab.address() == "/?puzzle=1"
  }

  tab.visit("/?puzzle=17&fresh=1-1")
  expect heading(tab) == "Puzzle 17 Two equations"
  tab.visit("/?puzzle=33&fresh=1-1")
  expect heading(tab) == "Fresh puzzle 1 One equation"
}

test "a save with one wrong number leaves that circle blank, and the puzzle unsolved" {
  blanks = blanks_of(:fresh(:two_equations, 417))
  expect blanks[0] == (1, 68)
  tab = open_with_save("/?fresh=3-417", [saved_as(3417, [(1, 78)] + blanks[1..])])
  expect labels(tab) == "−16 ?8 69 21 80 221 77 480 96 237 101 245"
  expect tab.is_visible("Not to scale") and tab.is_visible("1 to find")
  tab.click("Puzzles")
  expect tab.is_visible("Fresh puzzle 417, started")
  expect tab.count(css(".thumbnail")) == 0 and tab.count(css(".tally")) == 0
}

test "a finished book offers the lowest unsolved fresh puzzle of the chapter on show" {
  (done, expected) = each((0, "/?fresh=3-1"), (2, "/?fresh=3-3"))
  tab = open_with_save("/?puzzle=20", solved(book_ids() + fresh_ids(:two_equations)[..done]))
  expect tab.is_visible("You've revealed every packing in the book.")
  expect not tab.is_visible("Next puzzle")
  tab.click("Fresh puzzle")
  expect tab.address() == expected
}

test "an unfinished book leads on to its own puzzles" {
  tab = open_with_save("/?puzzle=20", solved(book_ids()[1..]))
  expect not tab.is_visible("Fresh puzzle")
  tab.click("Next puzzle")
  expect tab.address() == "/?puzzle=1"
}

test "when a chapter has no fresh puzzle left, the page says so, and its buttons are disabled" {
  set_time_limit(2m)
  tab = open_with_save("/?fresh=2-40", solved(book_ids() + fresh_ids(:last_digits)))
  expect tab.is_visible("You've solved every fresh puzzle in this chapter.")
  expect not tab.is_visible("Next puzzle")
  tab.visit("/?puzzle=9")
  expect tab.is_disabled("Fresh puzzle")
  tab.click("Puzzles")
  for place in 1..=4 {
    expect tab.is_disabled(css(".shelf section:nth-of-type({place}) .fresh .row button"))
      == (place == 2)
  }
}

test "a fresh puzzle's heading, equations and working fit a small phone" {
  set_time_limit(2m)
  tab = open_tab("/?fresh={each("3-1", "4-999")}")
  tab.resize(320, 640)
  while tab.is_visible("Check") {
    for button in hint_buttons + ["Check"] {
      expect not tab.overflows_horizontally(css("html"))
      tab.click(button)
    }
  }

  expect tab.is_visible("Next puzzle") and not tab.overflows_horizontally(css("html"))
}
