import test_tabs { BrowserTab, css, open_tab, wait }
import ./catalog { PuzzleId }
import ./helpers/player { answer, open_on_phone, start_over, type_at_the_focus }
import ./helpers/puzzles { blanks_of }
import ./helpers/saves { open_with_save, saved_as, solved }
import ./helpers/screen { reply }

with test_tabs

const first_fresh = "[aria-describedby=chapter-one_equation]"

test "an answer can be typed as soon as a puzzle is picked on the shelf" {
  tab = open_tab("/?puzzle=1")
  tab.click("Puzzles")
  tab.click("Puzzle 2")
  type_at_the_focus(tab, "3")
  expect reply(tab) == "Yes, A is 3." and tab.count(css("dialog")) == 0
  tab.click("Puzzles")
  tab.click(css(first_fresh))
  type_at_the_focus(tab, "78")
  expect reply(tab) == "Yes, B is 78."
  tab.click("Puzzles")
  tab.press("escape")
  expect tab.is_focused("Puzzles")
}

test "an answer can be typed as soon as a puzzle is started over" {
  tab = open_tab("/?puzzle=1")
  answer(tab, "D", "10")
  start_over(tab)
  type_at_the_focus(tab, "10")
  expect reply(tab) == "Yes, D is 10." and tab.is_visible("2 to find")
}

// Puzzle 1 is solved, and puzzle 2 and the first fresh one are started.
fn open_after_some_play(address: Str) -> BrowserTab {
  started: List<PuzzleId> = [:book(2), :fresh(:one_equation, 1)]
  attempts = started.map(id => saved_as(id.save_key(), blanks_of(id)[..1]))
  open_with_save(address, solved([:book(1)]) + attempts)
}

fn press_each(tab: BrowserTab, buttons: [Str], by_key: Bool) {
  for button in buttons {
    if by_key { tab.press_in(button, "enter") } else { tab.click(button) }
  }
}

test "every way into an unsolved puzzle, from any puzzle, leaves the focus in the answer's field" {
  set_time_limit(2m)
  tab = open_after_some_play(each("/?puzzle=1", "/?puzzle=2", "/?fresh=1-1"))
  buttons: List<Text> = each(
    ["Puzzles", "Puzzle 2, started"],
    ["Puzzles", "Puzzle 32"],
    ["Puzzles", "Fresh puzzle 1, started"],
    ["Puzzles", css(first_fresh)],
    ["Start over", "Clear it"],
    ["Puzzles", "Puzzle 1, solved with a star", "Next puzzle"],
  )

  press_each(tab, buttons, each(false, true))
  tab.press("4")
  expect tab.is_focused(css("#bend")) and tab.value(css("#bend")) == "4"
}

test "a dialog that's closed with nothing chosen gives the focus back to its button" {
  set_time_limit(2m)
  tab = open_after_some_play(each("/?puzzle=1", "/?puzzle=2"))
  for (button, way_out) in [
    ("Puzzles", "Close"), ("Start over", "Cancel"), ("How to play", "Close"),
  ] {
    press_each(tab, [button, way_out], false)
    expect tab.is_focused(button)
    tab.click(button)
    tab.press("escape")
    expect tab.is_focused(button)
  }
}

test "starting over in another tab doesn't move this one's focus" {
  tab = open_after_some_play("/?puzzle=2")
  tab.focus("Puzzles")
  start_over(open_tab("/?puzzle=2"))
  expect tab.is_visible("4 to find") and tab.is_focused("Puzzles")
}

test "on a phone on its side, a puzzle that's picked or started over is shown from the top" {
  tab = open_on_phone("/?puzzle=1", 667, 375)
  answer(tab, "D", "10")
  buttons: List<Text> =
    each(["Puzzles", "Puzzle 2"], ["Puzzles", "Puzzle 1, started"], ["Start over", "Clear it"])
  for button in buttons { tab.tap(button) }

  wait(1s)
  expect tab.bounding_box(css("h1")).y >= 0.0 and tab.is_focused(css("#bend"))
}
