// Opening a link that carries a puzzle on.
import test_tabs { css, open_tab }
import ./helpers/player { answer, choose, solve_first_puzzle, start_over }
import ./helpers/screen { heading, labels, link_message }

with test_tabs

const carried_on = "Carried on from your link."
const unreadable = "That link's answers couldn't be read."

// Each has D = 10 in the first puzzle.
const clean_link = "/?puzzle=1&with=0-0-2-7-6-3-10-0-0"
const link_with_two_slips_and_a_hint = "/?puzzle=1&with=2-1-2-7-6-3-10-0-0"

test "a link's answers are saved, and play goes on from the first blank" {
  tab = open_tab(clean_link)
  expect labels(tab) == "−2 7 6 3 10 ? ?9" and tab.is_visible("2 to find")
  expect tab.is_visible(carried_on) and tab.address() == "/?puzzle=1"
  expect tab.is_focused("Bend of E")
  tab.reload()
  expect labels(tab) == "−2 7 6 3 10 ? ?9" and link_message(tab) == ""
}

test "the message goes with the next answer, another puzzle or starting over" {
  (address, message) = each((clean_link, carried_on), ("/?puzzle=1&with=!!!", unreadable))
  tab = open_tab(clean_link)
  tab.visit(address)
  expect link_message(tab) == message
  match each(0..3) {
    0 => answer(tab, "E", "7")
    1 => for button in ["Puzzles", "Puzzle 2"] { tab.click(button) }
    else => start_over(tab)
  }

  expect link_message(tab) == ""
}

test "a link that can't be read, or has one wrong number, saves nothing" {
  tab = open_tab("/?puzzle=1&with={each("!!!", "", "1-1-2-7-6-3-10-8-0")}")
  expect labels(tab) == "−2 7 6 3 ?0 ? ?9" and tab.is_visible("3 to find")
  expect tab.is_visible(unreadable) and tab.address() == "/?puzzle=1"
  expect tab.stored_keys(:local).is_empty()
}

test "a link to no real puzzle is dropped in silence, even if it fits the one that opens" {
  tab = open_tab("/?{each("fresh=9-9&", "puzzle=33&", "")}with={each("!!!", "0-0-2-7-6-3-10-0-0")}")
  expect heading(tab) == "Puzzle 1 One equation" and tab.is_visible("3 to find")
  expect link_message(tab) == "" and tab.address() == "/?puzzle=1"
  expect tab.stored_keys(:local).is_empty()
}

test "a link's slips and hint count, once, however often it's opened" {
  tab = open_tab(link_with_two_slips_and_a_hint)
  tab.visit(link_with_two_slips_and_a_hint)
  for (name, bend) in [("E", "7"), ("F", "19")] { answer(tab, name, bend) }

  expect tab.is_visible("Solved, with some help and 2 slips.")
  expect tab.count(css(".score svg")) == 0
}

test "a link loses none of the answers, slips or hints that are here already" {
  tab = open_tab("/?puzzle=1")
  tab.click("Hint")
  for typed in ["29", "19"] { answer(tab, "F", typed) }

  tab.visit(clean_link)
  expect labels(tab) == "−2 7 6 3 10 ? 19"
  answer(tab, "E", "7")
  expect tab.is_visible("Solved, with some help and 1 slip.")
}

test "a link that has the last blank finishes the puzzle, and its slips and hint still count" {
  tab = open_tab("/?puzzle=1")
  for (name, bend) in [("E", "7"), ("F", "19")] { answer(tab, name, bend) }

  tab.visit(link_with_two_slips_and_a_hint)
  expect tab.is_visible(carried_on) and tab.is_visible("Solved, with some help and 2 slips.")
}

test "an old link doesn't undo a solved puzzle, or take its star" {
  tab = open_tab("/?puzzle=1")
  solve_first_puzzle(tab)
  saved = tab.stored(:local, "progress")
  tab.visit(link_with_two_slips_and_a_hint)
  expect tab.is_visible("Solved, with no hints and no slips.") and tab.count(css(".score svg")) == 1
  expect tab.stored(:local, "progress") == saved
}

test "another tab takes a link's answers, and keeps what's being typed in it" {
  first = open_tab("/?puzzle=1")
  choose(first, "F")
  first.type("Bend of F", "1")
  second = open_tab(clean_link)
  expect labels(first) == "−2 7 6 3 10 ? ?9" and first.value("Bend of F") == "1"
  expect link_message(first) == "" and link_message(second) == carried_on
}

test "a link opens when the browser won't save" {
  tab = open_tab("/?puzzle=5")
  tab.set_storage_full(true)
  tab.visit(clean_link)
  expect labels(tab) == "−2 7 6 3 10 ? ?9" and link_message(tab) == carried_on
}

test "an old link brings its slips and hint back after starting over, and a new slip isn't added" {
  tab = open_tab(link_with_two_slips_and_a_hint)
  start_over(tab)
  answer(tab, "E", "8")
  tab.visit(link_with_two_slips_and_a_hint)
  for (name, bend) in [("E", "7"), ("F", "19")] { answer(tab, name, bend) }

  expect tab.is_visible("Solved, with some help and 2 slips.")
  expect tab.count(css(".score svg")) == 0
}
