// What the page saves, and what it does if a save is old, damaged or refused.
import test_tabs { css, open_blank_tab, open_tab }
import ./edition { printed }
import ./helpers/player { answer }
import ./helpers/puzzles { blanks_of, book_ids }
import ./helpers/saves { open_with_save, saved_as, store_save }
import ./helpers/screen { heading, labels, link_message, reply }

with test_tabs

const cannot_save = "Your changes couldn't be saved on this device."

test "answers outlast a reload, and two tabs share theirs" {
  (first, second) = (open_tab("/"), open_tab("/"))
  second.type("Bend of D", "2")
  answer(first, "D", "10")
  expect second.value("Bend of D") == "10" and second.is_disabled("Check")
  answer(second, "F", "19")
  first.reload()
  expect labels(first) == "−2 7 6 3 10 ? 19" and first.is_visible("Bend of E")
}

test "a save that only says it's solved gets no picture and no star" {
  (bend, tile) = each((20, "Puzzle 1"), (10, "Puzzle 1, started"))
  tab = open_tab("/")
  store_save(tab, [saved_as(1, [(4, bend)], fields: `,"is_solved":true`)])
  tab.visit("/")
  expect tab.texts(css("h2")) == ["Puzzle 1 One equation"]
  tab.click("Puzzles")
  expect tab.is_visible("0 of 32 packings revealed") and tab.is_visible(tile)
  expect tab.count(css(".thumbnail")) == 0 and tab.count(css(".star")) == 0
}

test "an older save with every answer is solved, whatever it says" {
  tab = open_tab("/")
  fields = `,"slips":0,"was_helped":false,"is_solved":` + each("true", "false")
  store_save(tab, [saved_as(1, [(4, 10), (6, 19), (5, 7)], fields: fields)])
  tab.visit("/")
  expect tab.texts(css("h2")) == ["Puzzle 2 One equation"]
  tab.click("Puzzles")
  expect tab.is_visible("Puzzle 1, solved with a star") and tab.count(css(".thumbnail")) == 1
}

test "a puzzle that was replaced doesn't inherit the old one's answers, slips or hints" {
  tab = open_tab("/?puzzle=25")
  fields = `,"slips":2,"was_helped":true,"is_solved":true`
  store_save(tab, [saved_as(25, [(0, -11)], fields: fields)])
  tab.reload()
  expect labels(tab) == printed(25).labels and tab.is_disabled("Start over")
}

test "a save from before there were fresh puzzles keeps all its stars" {
  attempts = List.filled_by(32, i => saved_as(printed(i + 1).key(), blanks_of(book_ids()[i])))
  tab = open_with_save("/", attempts)
  tab.click("Puzzles")
  expect tab.is_visible("32 of 32 packings revealed") and tab.count(css(".star")) == 32
  expect tab.texts(css(".tile")) == List.filled_by(32, i => "{i + 1}")
}

test "a damaged save can't put a wrong number in a circle" {
  tab = open_tab("/")
  store_save(tab, [saved_as(1, [(4, 20), (77, 1), (5, 7)], fields: "")])
  tab.reload()
  expect labels(tab) == "−2 7 6 3 ?0 7 ?9"
}

test "a save with one wrong number leaves that circle blank, and the puzzle unsolved" {
  blanks = blanks_of(:fresh(:two_equations, 417))
  expect blanks[0] == (1, 68)
  tab = open_with_save("/?fresh=3-417", [saved_as(3417, [(1, 78)] + blanks[1..])])
  expect labels(tab) == "−16 ?8 69 21 80 221 77 480 96 237 101 245"
  expect tab.is_visible("Not to scale") and tab.is_visible("1 to find")
  tab.click("Puzzles")
  expect tab.is_visible("Fresh puzzle 417, started")
  expect tab.count(css(".thumbnail")) == 0 and tab.count(css(".tally")) == 0
}

test "an unreadable save is set aside without a message, and play starts afresh" {
  cut_short = `{"attempts":[[1,`
  tab = open_blank_tab()
  tab.store(:local, "progress", cut_short)
  tab.visit("/")
  expect heading(tab) == "Puzzle 1 One equation" and tab.is_visible("3 to find")
  expect link_message(tab) == "" and reply(tab) == ""
  expect tab.texts(css(".notices")) == [""]
  answer(tab, "D", "10")
  tab.reload()
  expect tab.is_visible("2 to find") and tab.stored(:local, "progress.unread") == cut_short
}

test "the puzzle can be played when the browser won't save" {
  tab = open_tab("/")
  tab.set_storage_full(true)
  answer(tab, "D", "10")
  answer(tab, "E", "7")
  expect labels(tab) == "−2 7 6 3 10 7 ?9"
  tab.click("Hint")
  expect tab.count(css(".hint")) == 1
}

test "dismissing the notice that it can't save goes back to the answer" {
  tab = open_tab("/?puzzle=1")
  tab.set_storage_full(true)
  answer(tab, "D", "10")
  tab.click("Dismiss")
  expect not tab.is_visible(cannot_save) and tab.is_focused("Bend of E")
}

test "the page also says that it can't save a puzzle's last answer" {
  tab = open_tab("/?puzzle=1&with=0-0-2-7-6-3-10-7-0")
  tab.set_storage_full(true)
  answer(tab, "F", "19")
  expect tab.is_visible(cannot_save) and tab.is_visible("Next puzzle")
}
