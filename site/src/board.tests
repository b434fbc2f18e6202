import test_tabs { BrowserTab, css, open_tab, wait }
import ./chapter { Chapter }
import ./edition { printed }
import ./fresh { FreshNumber }
import ./helpers/player { choose, open_on_phone }
import ./helpers/puzzles { book_ids }
import ./layout { Pose }
import ./packing { Equation }
import ./setter { sketch_pose }

with test_tabs

// Reads a circle's center and radius from the drawing. The rim's radius counts as negative.
fn drawn(tab: BrowserTab, name: Str) -> List<F64> {
  if name == "R" { return [0.0, 0.0, -480.0] }
  ["cx", "cy", "r"].filter_map(part => tab.attribute(css("#circle-{name} .disc"), part)?.to_float())
}

test "the circles that are colored as a trio are drawn touching each other and the pair" {
  tab = open_tab("/?puzzle=28")
  for name in tab.texts(css(".board .letter")) {
    choose(tab, name)
    trio = tab.texts(css(".board .trio .letter")).map(it => drawn(tab, it))
    five = trio + tab.texts(css(".board .pair .letter")).map(it => drawn(tab, it))
    expect trio.size == 3 and five.size == 5
    for i, p in trio {
      for q in five[i + 1..] {
        expect (p[0] - q[0]).hypot(p[1] - q[1]).is_near((p[2] + q[2]).abs(), 1e-6)
      }
    }
  }
}

// The drawing is that sketch, and no blank's bend is shown or spoken.
fn expect_sketch(tab: BrowserTab, equations: [Equation], sketch: Pose, is_given: [Bool]) {
  for circle, disc in layout.place(equations, sketch) {
    shape = drawn(tab, letter(circle))
    for i, part in [disc.x, disc.y, 1.0 / disc.bend] { expect shape[i].is_near(480.0 * part, 1e-6) }

    spoken = tab.attribute(css("#circle-{letter(circle)}"), "aria-label") else panic("no label")
    expect spoken.contains(" is ") == is_given[circle]
  }

  expect tab.texts(css(".board .bend")).map(label => not label.has('?')) == is_given
  expect tab.count(css(".term.blank")) > 0 and tab.value(css("#bend")) == ""
}

test "every puzzle is drawn as its sketch, and no blank's bend is shown or spoken" {
  set_time_limit(2m)
  tab = open_tab("/")
  for id in book_ids() {
    tab.visit("/?puzzle={id.number()}")
    labels = printed(id.number()).labels.split(' ').list()
    expect_sketch(
      tab,
      id.puzzle().packing.equations,
      id.sketch(),
      labels.map(it => not it.has('?')),
    )
    expect tab.texts(css(".term:not(.blank)")).all(term => labels.has(term))
  }
}

test "a fresh puzzle is drawn as its sketch, with only clues in its blanks" {
  (place, number) = (each(0..4), FreshNumber(each(1, 417, 999)))
  tab = open_tab("/?fresh={place + 1}-{number}")
  outline = fresh.outline_for(Chapter.all[place], number)
  sketch = sketch_pose(fresh.seed_for(Chapter.all[place], number))
  expect_sketch(tab, outline.packing.equations, sketch, outline.is_given)
}

test "a screen reader hears a given's bend, and only the clue of a blank" {
  tab = open_tab("/")
  expect tab.count(css(".board [role=button]")) == 7
  for label in ["Rim R is −2", "Circle E has 1 digit", "Circle F has 2 digits and ends in 9"] {
    expect tab.is_visible(label)
  }
}

test "each label is in the middle of its own circle, and is narrower than it" {
  tab = open_tab("/?puzzle=32")
  for name in tab.texts(css(".board .letter")) {
    disc = tab.bounding_box(css("#circle-{name} .disc"))
    label = tab.bounding_box(css("#circle-{name} .bend"))
    expect disc.x < label.x and label.x + label.width < disc.x + disc.width
    expect label.y < disc.y + disc.height / 2.0 < label.y + label.height
  }
}

test "on a small phone, a circle beside the zoom buttons can be tapped" {
  tab = open_on_phone("/?puzzle=30", 320, 740)
  tab.tap(css("#circle-M .disc"))
  expect tab.is_visible("Bend of M")
  tab.tap("Zoom in")
  wait(1s)
  expect tab.bounding_box(css(".board")).width > 500.0
}

// `point_at` fails if anything else is at its point.
test "nothing lies over the edge of the packing, on a phone of any width" {
  set_time_limit(2m)
  tab = open_on_phone("/?puzzle=30", each(320, 360, 390, 430), 740)
  for degrees in 0..360 by 5 {
    angle = F64(degrees) * layout.half_turn / 180.0
    expect tab.point_at(css(".board"), 475.0 * angle.cos(), 475.0 * angle.sin()) succeeds
  }
}
