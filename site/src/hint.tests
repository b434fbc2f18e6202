import test_tabs { css, open_tab }
import ./player { answer, choose, labels, listed }

with test_tabs

test "a hint gives the equation, then the working, and only then the answer" {
  tab = open_tab("/")
  choose(tab, "F")
  tab.click("Hint")
  expect tab.is_visible("F is the only blank in this equation.")
  expect listed(tab) == ["3 + F = 2 × (−2 + 7 + 6)"]
  expect tab.count(css(".working")) == 0
  tab.click("Show the working")
  expect tab.texts(css(".working")) == ["F + 3 = 2 × 11", "F = 22 − 3"]
  tab.click("Show the answer")
  expect tab.is_visible("F = 19")
  tab.press("enter")
  expect labels(tab) == "−2 7 6 3 ?0 ? 19"
  expect tab.count(css(".hint")) == 0
}

test "a hint that's asked for on a given moves to a blank, and closes on moving again" {
  tab = open_tab("/")
  choose(tab, "A")
  tab.click("Hint")
  expect tab.is_focused("Bend of D") and tab.count(css(".hint")) == 1
  if each(true, false) { choose(tab, "E") } else { tab.click("Close the hint") }
  expect tab.count(css(".hint")) == 0
}

test "a hint goes when another tab fills its circle, and doesn't give the next one away" {
  (first, second) = (open_tab("/"), open_tab("/"))
  first.click("Hint")
  first.click("Show the working")
  answer(second, "D", "10")
  expect first.count(css(".hint")) == 0 and not first.is_disabled("Hint")
}
