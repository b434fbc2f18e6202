import random
import test_tabs { BoundingBox, BrowserTab, css, open_blank_tab, open_tab, wait }
import ./helpers/puzzles { blanks_of }
import ./helpers/saves { open_with_save, saved_as }
import ./notation { letter }

with test_tabs

fn zoom_in(tab: BrowserTab, times: Int) {
  for _ in 0..times { tab.click("Zoom in") }

  wait(1s)
}

fn press(tab: BrowserTab, key: Str) {
  tab.press(key)
  wait(100ms)
}

fn frame_of(tab: BrowserTab) -> BoundingBox { tab.bounding_box(css(".stage")) }

// Where the drawing is in its frame, however the page is scrolled.
fn drawing(tab: BrowserTab) -> List<F64> {
  (board, frame) = (tab.bounding_box(css(".board")), frame_of(tab))
  [board.width, board.x - frame.x, board.y - frame.y].map(it => it.round())
}

// A text's box has room above and below its characters, and at the highest zoom a label's boxes can
// be taller than the frame. So this tries a line through the middle of each.
fn expect_in_sight(tab: BrowserTab, circle: Str) {
  frame = frame_of(tab)
  for text in tab.bounding_boxes(css("{circle} text")) {
    expect frame.x <= text.x and text.x + text.width <= frame.x + frame.width
    expect frame.y <= text.y + text.height / 2.0 <= frame.y + frame.height
  }
}

const chosen = ".choice[aria-pressed=true]"

test "while zoomed in, the drawing follows Tab and ↓, and once it all shows it stays put" {
  set_time_limit(2m)
  tab = open_tab("/?puzzle=30")
  zoom_in(tab, 3)
  (width, circles) = (drawing(tab)[0], tab.count(css(".choice")))
  tab.focus("The packing")
  for _ in 0..circles {
    press(tab, "tab")
    expect_in_sight(tab, ".choice:focus")
    expect drawing(tab)[0] == width
  }

  tab.focus(css("#bend"))
  for _ in 0..circles {
    press(tab, "down")
    expect_in_sight(tab, chosen)
    expect drawing(tab)[0] == width
  }

  tab.click("Show all")
  whole = drawing(tab)
  for (start, key) in [("The packing", "tab"), (css("#bend"), "down")] {
    tab.focus(start)
    for _ in 0..circles {
      press(tab, key)
      expect drawing(tab) == whole
    }
  }
}

type Move = next_circle | previous_circle | up | down | answer_rightly | mistype | hint | drag

// The letters of the circles whose labels are wholly in the frame and the window, clear of buttons.
fn in_plain_sight(tab: BrowserTab, window_height: F64) -> List<Text> {
  (frame, buttons) = (frame_of(tab), tab.bounding_boxes(css(".stage button")))
  is_clear = tab.bounding_boxes(css(".choice > g")).map(
    box => frame.x <= box.x
      and box.x + box.width <= frame.x + frame.width
      and max(frame.y, 0.0) <= box.y
      and box.y + box.height <= min(frame.y + frame.height, window_height)
      and not buttons.any(button => button.overlaps(box))
  )

  List.filled_by(is_clear.size, circle => circle).filter(it => is_clear[it]).map(it => letter(it))
}

fn letter_of(tab: BrowserTab, circle: Str) -> Text { tab.texts(css("{circle} .letter")).join("") }

fn drag(tab: BrowserTab, across: F64, down: F64) {
  middle = frame_of(tab).width / 2.0
  tab.point_at(css(".stage"), middle, middle)
  tab.pointer_down()
  tab.point_at(css(".stage"), middle + across, middle + down)
  wait(1s)
  tab.pointer_up()
}

test "the drawing moves to show a label just when the keyboard goes to one that's out of sight" {
  set_time_limit(6m)
  (width, height) = each((1280, 800), (800, 600), (320, 640), (640, 360))
  times = each(1, 3)
  tab = open_blank_tab()
  tab.resize(width, height)
  tab.visit("/?puzzle=30")
  zoom_in(tab, times)
  blanks = blanks_of(:book(30))
  var rng = random.new(u64(width + times))
  var moves = List.filled_by(4 * Move.all.size, i => Move.all[i % Move.all.size])
  rng.shuffle(edit moves)
  for move in moves {
    start = match move {
      :next_circle => css("#circle-{letter(rng.below(12))}")
      :previous_circle => css("#circle-{letter(1 + rng.below(12))}")
      else => css("#bend")
    }

    tab.focus(start)
    if move == :drag {
      // The whole drag has to be on the screen.
      tab.hover(css("h1"))
      frame = frame_of(tab)
      tab.scroll_by(css("h1"), 0.0, frame.y + (frame.height - F64(height)) / 2.0)
      drag(tab, F64(rng.below(280) - 140), F64(rng.below(280) - 140))
      continue
    }

    if move == :answer_rightly {
      name = letter_of(tab, chosen)
      (_, bend) = blanks.first_where(it => letter(it.0) == name) else panic("a blank is chosen")
      tab.type(start, "{bend}")
    }

    (before, seen) = (drawing(tab), in_plain_sight(tab, F64(height)))
    match move {
      :next_circle => press(tab, "tab")
      :previous_circle => press(tab, "shift+tab")
      :up | :down => press(tab, move.name)
      :answer_rightly | :mistype => press(tab, "enter")
      else => if tab.is_enabled("Hint") { tab.click("Hint") }
    }

    is_tab = move is :next_circle | :previous_circle
    circle = if is_tab { ".choice:focus" } else { chosen }
    is_led = not (move is :mistype | :hint)
    if is_led { expect_in_sight(tab, circle) }
    if not is_led or seen.has(letter_of(tab, circle)) { expect drawing(tab) == before }
    expect drawing(tab)[0] == before[0]
    if is_tab {
      label = tab.bounding_box(css("{circle} > g"))
      expect 0.0 <= label.y + label.height / 2.0 <= F64(height)
    }
  }
}

test "a label can be dragged out of sight, and stays there" {
  tab = open_tab("/?puzzle=30")
  zoom_in(tab, 2)
  tab.focus("The packing")
  press(tab, "tab")
  expect in_plain_sight(tab, 800.0).has("R")
  before = drawing(tab)
  drag(tab, -300.0, -200.0)
  wait(2s)
  expect drawing(tab) == [before[0], before[1] - 300.0, before[2] - 200.0]
  expect not in_plain_sight(tab, 800.0).has("R")
}

test "a solved puzzle, and the one after it, each begin with all of the drawing showing" {
  tab = open_with_save("/?puzzle=1", [saved_as(1, blanks_of(:book(1))[..2])])
  whole = drawing(tab)
  zoom_in(tab, 2)
  tab.type("Bend of F", "19")
  press(tab, "enter")
  expect drawing(tab) == whole
  zoom_in(tab, 2)
  tab.click("Next puzzle")
  expect drawing(tab) == whole
}

test "a label that's behind the zoom buttons is out of sight too" {
  tab = open_tab("/?puzzle=30")
  zoom_in(tab, 1)
  (label, corner) = (tab.bounding_box(css("#circle-M > g")), tab.bounding_box("Show all"))
  drag(tab, corner.x - label.x - label.width + 20.0, corner.y - label.y - label.height + 20.0)
  expect_in_sight(tab, "#circle-M")
  expect not in_plain_sight(tab, 800.0).has("M")
  tab.focus(css("#circle-L"))
  press(tab, "tab")
  expect in_plain_sight(tab, 800.0).has("M")
}
