import test_tabs { open_tab }
import ./player { answer }

with test_tabs

test "\"Next puzzle\" goes on past an earlier unsolved one, which the plain address opens" {
  tab = open_tab("/?puzzle=2")
  for (name, bend) in [("A", "3"), ("D", "6"), ("E", "3"), ("G", "14")] { answer(tab, name, bend) }

  tab.click("Next puzzle")
  expect tab.address() == "/?puzzle=3"
  tab.visit("/")
  expect tab.address() == "/?puzzle=1"
}
