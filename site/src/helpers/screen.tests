// Reads back what the page shows.
import test_tabs { BrowserTab, css }

pub fn heading(tab: BrowserTab) -> Text { tab.texts(css(".heading h2")).join("") }

pub fn labels(tab: BrowserTab) -> Text { tab.texts(css(".board .bend")).join(" ") }

pub fn reply(tab: BrowserTab) -> Text { tab.texts(css("#reply")).join("") }

pub fn link_message(tab: BrowserTab) -> Text { tab.texts(css("#link-message")).join("") }

pub fn listed(tab: BrowserTab) -> List<Text> { tab.texts(css(".equation")) }

// The letters of the circles that are colored as the pair, and then as the trio.
pub fn traced(tab: BrowserTab) -> Text {
  pair = tab.texts(css(".board .pair .letter")).join("")
  trio = tab.texts(css(".board .trio .letter")).join("")
  "{pair} around {trio}"
}

pub fn measure(tab: BrowserTab, selector: Str, attribute: Str) -> F64 {
  tab.attribute(css(selector), attribute)?.to_float() else panic("that isn't a number")
}

pub fn radius(tab: BrowserTab, selector: Str) -> F64 { measure(tab, selector, "r") }

// The radii of the sketch's circles, from A onward.
pub fn sketched_radii(tab: BrowserTab) -> List<Text> {
  names = tab.texts(css(".board .letter"))[1..]
  names.map(name => radius(tab, "#circle-{name} .disc").to_fixed(3))
}

// The radii of a solved puzzle's first `count` circles, from A onward.
pub fn solved_radii(tab: BrowserTab, count: Size) -> List<Text> {
  List.filled_by(count, i => radius(tab, ".board .bead:nth-of-type({i + 1}) circle").to_fixed(3))
}
