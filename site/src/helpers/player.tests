// What a player does on the page.
import test_tabs { BrowserTab, css, open_blank_tab, wait }
import ../notation { letter }

pub fn choose(tab: BrowserTab, name: Str) {
  // With no time between them, two clicks on a circle are a double click, which zooms in.
  wait(1s)
  tab.click(css("#circle-{name} .disc"))
}

pub fn answer(tab: BrowserTab, name: Str, typed: Str) {
  choose(tab, name)
  tab.type("Bend of {name}", typed)
  tab.click("Check")
}

pub fn type_at_the_focus(tab: BrowserTab, typed: Str) {
  for key in typed.chars { tab.press("{key}") }

  tab.press("enter")
}

// The buttons that take a hint from its start to its answer.
pub const hint_buttons: List<Text> = ["Hint", "Show the working", "Show the answer"]

pub fn take_whole_hint(tab: BrowserTab) {
  for button in hint_buttons { tab.click(button) }
}

pub fn start_over(tab: BrowserTab) {
  tab.click("Start over")
  tab.click("Clear it")
}

pub fn solve_first_puzzle(tab: BrowserTab) {
  for (name, bend) in [("D", "10"), ("E", "7"), ("F", "19")] { answer(tab, name, bend) }
}

pub fn fill(tab: BrowserTab, blanks: [(Int, Int)]) {
  for (circle, bend) in blanks { answer(tab, letter(circle), "{bend}") }
}

pub fn open_on_phone(address: Str, width: Int, height: Int) -> BrowserTab {
  tab = open_blank_tab()
  tab.add_touch_screen()
  tab.resize(width, height)
  tab.visit(address)
  tab
}
