// Steps that the page tests share.
import test_tabs { BrowserTab, css }

pub fn choose(tab: BrowserTab, letter: Str) { tab.click(css("#circle-{letter} .disc")) }

pub fn answer(tab: BrowserTab, letter: Str, typed: Str) {
  choose(tab, letter)
  tab.type("Bend of {letter}", typed)
  tab.click("Check")
}

pub fn labels(tab: BrowserTab) -> Text { tab.texts(css(".board .bend")).join(" ") }

pub fn reply(tab: BrowserTab) -> Text { tab.texts(css("#reply")).join("") }
