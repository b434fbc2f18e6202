// Playing a fresh puzzle in the page.
import test_tabs { css, open_tab, wait }
import ./helpers/player { hint_buttons, take_whole_hint }
import ./helpers/screen { heading, labels, sketched_radii, solved_radii }

with test_tabs

test "a fresh puzzle is the same in two browsers, and its hints lead to its true sizes" {
  (tab, other) = (open_tab("/?fresh=2-5"), open_tab("/?fresh=2-5", browser: "phone"))
  for it in [tab, other] {
    expect heading(it) == "Fresh puzzle 5 Last digits"
    expect labels(it) == "−?5 40 49 ?4 ?9 124 ?6 ??9 ??6 ?6 ??6 ??1"
  }

  true_radii = [40, 49, 24, 49, 124, 76, 249, 276, 76, 196, 241].map(
    bend => (480.0 * 15.0 / F64(bend)).to_fixed(3)
  )
  expect sketched_radii(tab) == sketched_radii(other) and sketched_radii(tab) != true_radii
  expect tab.is_visible("With two blanks, only one answer may fit both clues.")

  tab.set_frame_rate(1)
  for _ in 0..9 {
    take_whole_hint(tab)
    tab.click("Check")
  }

  expect tab.is_visible("Solved, with some help and no slips.")
  wait(6s)
  expect solved_radii(tab, 11) == true_radii
  tab.click("Next puzzle")
  expect tab.address() == "/?fresh=2-6" and heading(tab) == "Fresh puzzle 6 Last digits"
  expect tab.is_visible("Not to scale")
  tab.back()
  wait(6s)
  expect heading(tab) == "Fresh puzzle 5 Last digits" and solved_radii(tab, 11) == true_radii
  tab.reload()
  expect heading(tab) == "Fresh puzzle 5 Last digits" and tab.count(css(".board.solved")) == 1
}

test "a fresh puzzle's heading, equations and working fit a small phone" {
  set_time_limit(2m)
  tab = open_tab("/?fresh={each("3-1", "4-999")}")
  tab.resize(320, 640)
  while tab.is_visible("Check") {
    for button in hint_buttons + ["Check"] {
      expect not tab.overflows_horizontally(css("html"))
      tab.click(button)
    }
  }

  expect tab.is_visible("Next puzzle") and not tab.overflows_horizontally(css("html"))
}
