// What the page saves, and what it makes of a save that's old or damaged.
import test_tabs { css, open_blank_tab }
import ./helpers/player { answer }
import ./helpers/screen { heading, notice, reply }

with test_tabs

test "an unreadable save is set aside without a message, and play starts afresh" {
  cut_short = `{"attempts":[[1,`
  tab = open_blank_tab()
  tab.store(:local, "progress", cut_short)
  tab.visit("/")
  expect heading(tab) == "Puzzle 1 One equation" and tab.is_visible("3 to find")
  expect notice(tab) == "" and reply(tab) == ""
  expect tab.texts(css(".notices")) == [""]
  answer(tab, "D", "10")
  tab.reload()
  expect tab.is_visible("2 to find") and tab.stored(:local, "progress.unread") == cut_short
}
