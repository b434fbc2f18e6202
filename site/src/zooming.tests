import test_tabs { BoundingBox, BrowserTab, css, open_tab, wait }

with test_tabs

fn zoom_in(tab: BrowserTab, times: Int) {
  for _ in 0..times { tab.click("Zoom in") }

  wait(1s)
}

fn press(tab: BrowserTab, key: Str) {
  tab.press(key)
  wait(100ms)
}

fn drawing(tab: BrowserTab) -> BoundingBox { tab.bounding_box(css(".board")) }

// A text's box has room above and below its characters, and at the highest zoom a label's boxes can
// be taller than the frame. So this tries a line through the middle of each.
fn expect_in_sight(tab: BrowserTab, circle: Str) {
  frame = tab.bounding_box(css(".stage"))
  for text in tab.bounding_boxes(css("{circle} text")) {
    expect frame.x <= text.x and text.x + text.width <= frame.x + frame.width
    expect frame.y <= text.y + text.height / 2.0 <= frame.y + frame.height
  }
}

const chosen = ".choice[aria-pressed=true]"

test "while zoomed in, the drawing follows Tab and ↓, and once it all shows it stays put" {
  set_time_limit(2m)
  tab = open_tab("/?puzzle=30")
  zoom_in(tab, 3)
  (width, circles) = (drawing(tab).width, tab.count(css(".choice")))
  tab.focus("The packing")
  for _ in 0..circles {
    press(tab, "tab")
    expect_in_sight(tab, ".choice:focus")
    expect drawing(tab).width.is_near(width, 0.01)
  }

  tab.focus(css("#bend"))
  for _ in 0..circles {
    press(tab, "down")
    expect_in_sight(tab, chosen)
    expect drawing(tab).width.is_near(width, 0.01)
  }

  tab.click("Show all")
  whole = drawing(tab)
  for (start, key) in [("The packing", "tab"), (css("#bend"), "down")] {
    tab.focus(start)
    for _ in 0..circles {
      press(tab, key)
      expect drawing(tab) == whole
    }
  }
}
