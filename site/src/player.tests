// Steps that the page tests share.
import test_tabs { BrowserTab, css, wait }

pub fn choose(tab: BrowserTab, letter: Str) {
  // With no time between them, two clicks on a circle are a double click, which zooms in.
  wait(1s)
  tab.click(css("#circle-{letter} .disc"))
}

pub fn answer(tab: BrowserTab, letter: Str, typed: Str) {
  choose(tab, letter)
  tab.type("Bend of {letter}", typed)
  tab.click("Check")
}

pub fn start_over(tab: BrowserTab) {
  tab.click("Start over")
  tab.click("Clear it")
}

pub fn labels(tab: BrowserTab) -> Text { tab.texts(css(".board .bend")).join(" ") }

pub fn reply(tab: BrowserTab) -> Text { tab.texts(css("#reply")).join("") }

pub fn listed(tab: BrowserTab) -> List<Text> { tab.texts(css(".equation")) }

// The letters of the circles that are colored as the pair, and then as the trio.
pub fn traced(tab: BrowserTab) -> Text {
  pair = tab.texts(css(".board .pair .letter")).join("")
  trio = tab.texts(css(".board .trio .letter")).join("")
  "{pair} around {trio}"
}

pub fn solve_first_puzzle(tab: BrowserTab) {
  for (letter, bend) in [("D", "10"), ("E", "7"), ("F", "19")] { answer(tab, letter, bend) }
}
