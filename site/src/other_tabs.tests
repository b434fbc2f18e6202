// How a tab keeps up with what's done in another.
import test_tabs { BrowserTab, css, open_tab, wait }
import ./helpers/player { answer, solve_first_puzzle, start_over, take_whole_hint }
import ./helpers/screen { reply }

with test_tabs

type Move =
  | answer_rightly
  | slip
  | mistype
  | half_type
  | next_blank
  | pin
  | take_hint
  | take_whole_hint
  | start_over

// Each says whether it's the first tab that moves.
type Turns = List<(Bool, Move)> where it.size <= 8

// A right answer and a slip for each blank of the first puzzle.
table guesses(field: Str) -> (Str, Str) {
  "Bend of D" => ("10", "20")
  "Bend of E" => ("7", "8")
  else        => ("19", "29")
}

fn is_on_a_blank(tab: BrowserTab) -> Bool { tab.is_visible("Check") and tab.is_enabled("Check") }

fn can_make(move: Move, tab: BrowserTab) -> Bool {
  match move {
    :start_over => tab.is_enabled("Start over")
    :next_blank => tab.is_visible("Check")
    :pin | :take_hint | :take_whole_hint => is_on_a_blank(tab) and tab.is_enabled("Hint")
    else => is_on_a_blank(tab)
  }
}

fn check_answer(tab: BrowserTab, typed: Str) {
  tab.type(css("#bend"), typed)
  tab.click("Check")
}

fn make(move: Move, tab: BrowserTab) {
  match move {
    :answer_rightly => check_answer(tab, guesses(tab.name_of(css("#bend"))).0)
    :slip => check_answer(tab, guesses(tab.name_of(css("#bend"))).1)
    :mistype => check_answer(tab, "x")
    :half_type => tab.type(css("#bend"), "1")
    :next_blank => tab.press_in(css("#bend"), "down")
    :pin => tab.click(css(".line:last-child .pin"))
    :take_hint => tab.click("Hint")
    :take_whole_hint => take_whole_hint(tab)
    :start_over => start_over(tab)
  }
}

// What's been typed, the reply to it, and the hint.
fn work_in(tab: BrowserTab) -> List<Text>? {
  if not is_on_a_blank(tab) { return none }
  [tab.value(css("#bend")), reply(tab), tab.texts(css(".hint")).join("")]
}

// Starting over leaves both tabs as new, and no other move disturbs a tab's work on a blank.
fn play_in_two_tabs(turns: [(Bool, Move)]) {
  (first, second) = (open_tab("/"), open_tab("/"))
  for tab in [first, second] { tab.set_frame_rate(1) }

  as_new = first.screen()
  for (is_first, move) in turns {
    (tab, other) = if is_first { (first, second) } else { (second, first) }
    if not can_make(move, tab) { continue }

    // If a field goes within two seconds of a key, Stet takes it that someone is still typing.
    wait(3s)
    work = work_in(other)
    make(move, tab)
    if move == :start_over {
      expect tab.screen() == as_new and other.screen() == as_new
    } else if is_on_a_blank(other) {
      expect work_in(other) == work
    } else {
      // A circle that's filled is right, so nothing may say that it's wrong.
      expect other.count(css("[aria-invalid=true]")) == 0 and reply(other) == ""
    }
  }
}

test "a tab keeps up with whatever another does" (turns: Turns) {
  set_time_limit(3m)
  play_in_two_tabs(turns)
}

test "a tab plays on after another has solved the puzzle and started it over" {
  play_in_two_tabs([
    (false, :half_type),
    (true, :answer_rightly),
    (true, :answer_rightly),
    (true, :answer_rightly),
    (true, :start_over),
    (false, :answer_rightly),
    (false, :start_over),
  ])
}

test "a reply doesn't go on giving a bend away once another tab starts over" {
  (first, second) = (open_tab("/"), open_tab("/"))
  answer(first, "D", "10")
  start_over(second)
  expect reply(first) == ""
}

test "a refusal goes when another tab fills its circle" {
  (first, second) = (open_tab("/"), open_tab("/"))
  answer(first, "D", "-10")
  answer(second, "D", "10")
  expect first.value("Bend of D") == "10" and reply(first) == ""
}

test "a hint goes when another tab fills its circle, and doesn't give the next one away" {
  (first, second) = (open_tab("/"), open_tab("/"))
  first.click("Hint")
  first.click("Show the working")
  answer(second, "D", "10")
  expect first.count(css(".hint")) == 0 and not first.is_disabled("Hint")
}

test "a hint goes when another tab starts over, so it can't help toward a star" {
  (first, second) = (open_tab("/"), open_tab("/"))
  first.click("Hint")
  expect first.count(css(".hint")) == 1
  start_over(second)
  expect first.count(css(".hint")) == 0 and not first.is_disabled("Hint")
}

test "the answer that a hint typed in goes too when another tab starts over" {
  (first, second) = (open_tab("/"), open_tab("/"))
  take_whole_hint(first)
  expect first.value("Bend of D") == "10"
  start_over(second)
  expect first.value("Bend of D") == ""
}

test "a slip in one tab costs the star in another, and a typing error doesn't" {
  (typed, stars) = each(("20", 0), ("21", 1), ("-10", 1), ("ten", 1))
  (first, second) = (open_tab("/"), open_tab("/"))
  answer(second, "D", typed)
  solve_first_puzzle(first)
  for tab in [first, second] {
    expect tab.count(css(".score")) == 1 and tab.count(css(".score svg")) == stars
  }
}
