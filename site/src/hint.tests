import test_tabs { css, open_tab }
import ./edition { printed }
import ./helpers/arithmetic { evaluate }
import ./helpers/player { choose, hint_buttons }
import ./helpers/screen { labels, listed, traced }

with test_tabs

test "a hint gives the equation, then the working, and only then the answer" {
  tab = open_tab("/")
  choose(tab, "F")
  tab.click("Hint")
  expect tab.is_visible("F is the only blank in this equation.")
  expect listed(tab) == ["3 + F = 2 × (−2 + 7 + 6)"]
  expect tab.count(css(".working")) == 0
  tab.click("Show the working")
  expect tab.texts(css(".working")) == ["F + 3 = 2 × 11", "F = 22 − 3"]
  tab.click("Show the answer")
  expect tab.is_visible("F = 19")
  tab.press("enter")
  expect labels(tab) == "−2 7 6 3 ?0 ? 19"
  expect tab.count(css(".hint")) == 0
}

test "a hint that's asked for on a given moves to a blank, and closes on moving again" {
  tab = open_tab("/")
  choose(tab, "A")
  tab.click("Hint")
  expect tab.is_focused("Bend of D") and tab.count(css(".hint")) == 1
  if each(true, false) { choose(tab, "E") } else { tab.click("Close the hint") }
  expect tab.count(css(".hint")) == 0
}

test "a hint shows both of two linked equations, and traces either" {
  tab = open_tab("/?puzzle=28")
  tab.click("Hint")
  expect tab.is_visible("These two linked equations give E.")
  expect listed(tab) == ["B + 127 = 2 × (R + 54 + C)", "B + 135 = 2 × (R + C + E)"]
  expect traced(tab) == "BD around RAC"
  tab.focus(css(".equation + .equation"))
  expect traced(tab) == "BG around RCE"
  tab.click("Show the working")
  expect tab.texts(css(".working")) == ["B − 2R − 2C = −19", "B − 2R − 2C − 2E = −135", "2E = 116"]
  expect tab.is_visible("Subtract the second from the first, to get rid of B, R and C.")
}

test "a hint doubles an equation where subtracting wouldn't do" {
  tab = open_tab("/?puzzle=17")
  choose(tab, "C")
  tab.click("Hint")
  tab.click("Show the working")
  expect tab.texts(css(".working")) == ["2C − B = 32", "2B − C = 20", "3C = 84"]
  expect tab.is_visible("Double the first and add the second, to get rid of B.")
}

test "a hint subtracts whichever way round leaves a positive multiple of its blank" {
  tab = open_tab("/?puzzle=30")
  tab.click("Hint")
  tab.click("Show the working")
  expect tab.texts(css(".working")) == ["D − 2R − 2A − 2B = −22", "D − 2R − 2B = 56", "2A = 78"]
  expect tab.is_visible("Subtract the first from the second, to get rid of D, R and B.")
}

test "hints alone lead through the whole book, by the steps that each chapter names" {
  set_time_limit(5m)
  tab = open_tab("/")
  for number in 1..=32 {
    if number > 1 { tab.click("Next puzzle") }
    bends = printed(number).true_bends()
    var uses_clues = false, uses_linked = false
    for _ in 0..tab.count(css(".choice:not(.known)")) {
      tab.click("Hint")
      title = tab.texts(css(".hint h3"))[0]
      is_linked = title.contains("two linked equations")
      expect Set.of(tab.texts(css(".hint .equation"))).size == if is_linked { 2 } else { 1 }
      for equation in listed(tab) {
        (left, right) = equation.cut_text(" = ")
        expect evaluate(left, bends) == evaluate(right else panic("not an equation"), bends)
      }

      uses_linked = uses_linked or is_linked
      uses_clues = uses_clues or title.contains("clues settle it")
      for button in hint_buttons[1..] + ["Check"] { tab.click(button) }
    }

    // Puzzle 24 doesn't need its clues, but they offer a short cut after its first linked step.
    expect uses_clues == (number is 9..=16 | 24..=32) and uses_linked == (number >= 17)
    expect tab.is_visible("Solved, with some help and no slips.")
  }

  expect tab.is_visible("You've revealed every packing in the book.")
  tab.click("Puzzles")
  expect tab.is_visible("32 of 32 packings revealed") and tab.count(css(".star")) == 0
}
