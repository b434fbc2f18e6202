import test_tabs { BrowserTab, css }
import ./helpers/player { open_on_phone }
import ./helpers/screen { reply }

with test_tabs

// Touches the middle of each key. A step scrolls to reach a key that's covered or off the screen,
// so this also checks that the page hasn't moved.
fn touch(tab: BrowserTab, keys: [Str]) {
  for key in keys {
    (box, drawing) = (tab.bounding_box(key), tab.bounding_box(css(".board")))
    tab.finger_down(key, box.width / 2.0, box.height / 2.0)
    expect tab.bounding_box(css(".board")) == drawing
    tab.finger_up()
  }
}

test "on an ordinary phone, the keypad takes the first puzzle's first answer" {
  (width, height) = each((390, 664), (375, 667), (360, 640))
  tab = open_on_phone("/?puzzle=1", width, height)
  touch(tab, ["1", "0", "Check"])
  expect reply(tab) == "Yes, D is 10." and tab.is_visible("2 to find")
}

test "on a tall phone, the keypad takes a later puzzle's first answer" {
  tab = open_on_phone("/?puzzle=8", 412, 915)
  touch(tab, ["3", "2", "Check"])
  expect reply(tab) == "Yes, A is 32."
}

test "once a blank is filled, the link's button can be scrolled to and pressed" {
  (width, height) = each((320, 640), (390, 664), (412, 915))
  tab = open_on_phone("/?puzzle=1", width, height)
  touch(tab, ["1", "0", "Check"])
  tab.scroll_by(css(".entry"), 0.0, 2000.0)
  touch(tab, ["Copy link to continue"])
  expect tab.is_visible("Link copied.")
}

test "the keypad still works while the page says that it can't save" {
  tab = open_on_phone("/?puzzle=1", 390, 664)
  tab.set_storage_full(true)
  tab.type("Bend of D", "10")
  tab.press("enter")
  expect tab.is_visible("Your changes couldn't be saved on this device.")
  touch(tab, ["7", "Check"])
  expect reply(tab) == "Yes, E is 7."
}

test "on the smallest phone, the field shows all that's been tapped, and its buttons fit" {
  (address, name, keys) =
    each(("/?fresh=1-1", "E", ["1", "5", "4"]), ("/?fresh=2-5", "R", ["−", "1", "5"]))

  tab = open_on_phone(address, 320, 568)
  tab.tap(css("#circle-{name} .disc"))
  for key in keys { tab.tap(key) }

  expect tab.value("Bend of {name}") == keys.join("")
  expect not tab.overflows_horizontally("Bend of {name}")
  for box in [tab.bounding_box("Check"), tab.bounding_box("Hint")] {
    expect box.x >= 0.0 and box.x + box.width <= 320.0
  }
}

test "the keypad types five characters at most, and Delete takes back the last" {
  tab = open_on_phone("/?puzzle=1", 390, 664)
  for key in ["1", "2", "3", "4", "5", "6"] { tab.tap(key) }

  expect tab.value("Bend of D") == "12345"
  tab.tap("Delete")
  expect tab.value("Bend of D") == "1234"
  tab.tap("Check")
  expect reply(tab) == "Look at the clue: D has 2 digits and ends in 0."
}

test "on a phone, the page fits and the keypad can answer for the rim" {
  tab = open_on_phone("/?puzzle=32", 360, 740)
  tab.tap(css("#circle-R .disc"))
  for key in ["1", "5", "Check"] { tab.tap(key) }

  expect reply(tab) == "The rim encloses the others, so its bend is negative."
  for key in ["−", "Delete", "Delete", "Delete", "Delete", "−", "1", "5", "Check"] { tab.tap(key) }

  expect reply(tab) == "Yes, R is −15."
  expect not tab.overflows_horizontally(css("html"))
}
