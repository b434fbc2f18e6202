// Copying a link, and opening it in a second browser.
import test_tabs { BrowserTab, css, open_tab, wait }
import ./helpers/player { answer, choose, fill, open_on_phone, start_over }
import ./helpers/puzzles { blanks_of }
import ./helpers/screen { heading, labels, link_message }

with test_tabs

const button = "Copy link to continue"
const by_hand = "Copy this address to continue"

type RefusingClipboard {}

RefusingClipboard is Copier {
  fn write(self, _text: Str) -> Copier.write { :refused }
}

// A tab is opened by what follows the host.
fn below_host(address: Str) -> Text {
  (scheme, some(rest)) = address.cut_text("://") else panic("not a full address")
  (host, some(path)) = rest.cut('/') else panic("no path")
  expect scheme is "http" | "https" and not host.is_empty()
  "/{path}"
}

fn copy_from(tab: BrowserTab) -> Text {
  tab.click(button)
  expect tab.is_visible("Link copied.") and not tab.is_visible(by_hand)
  below_host(tab.copied() else panic("nothing was copied"))
}

fn with_of(link: Str) -> Text { link.cut_text("&with=").1 else panic("no `with`") }

fn expect_to_open_with_d_filled(link: Str) -> BrowserTab {
  expect link.starts_with("/?puzzle=1&with=")
  laptop = open_tab(link, browser: "laptop")
  expect labels(laptop) == "−2 7 6 3 10 ? ?9" and laptop.is_visible("2 to find")
  expect laptop.is_visible("Carried on from your link.") and laptop.address() == "/?puzzle=1"
  laptop.reload()
  expect labels(laptop) == "−2 7 6 3 10 ? ?9" and link_message(laptop) == ""
  laptop
}

test "a puzzle that's begun in one browser is finished in another" {
  phone = open_tab("/?puzzle=1")
  expect phone.is_disabled(button)
  answer(phone, "D", "10")
  laptop = expect_to_open_with_d_filled(copy_from(phone))
  for (name, bend) in [("E", "7"), ("F", "19")] { answer(laptop, name, bend) }

  expect laptop.is_visible("Solved, with no hints and no slips.") and not laptop.is_visible(button)
  expect phone.is_visible("2 to find")
}

test "a fresh puzzle travels without its pins or typing, adds no step for Back, and fits no other" {
  phone = open_tab("/?fresh=1-1")
  for (name, bend) in [("B", "78"), ("E", "154")] { answer(phone, name, bend) }

  choose(phone, "D")
  phone.click(css(".line:last-child .pin"))
  phone.type("Bend of D", "21")
  expect phone.count(css(".pin[aria-pressed=true]")) == 1
  link = copy_from(phone)
  expect phone.value("Bend of D") == "21"

  laptop = open_tab("/?puzzle=5", browser: "laptop")
  laptop.visit(link)
  expect labels(laptop) == "−33 58 78 91 ??4 154 115 ??7 ??6" and laptop.is_visible("3 to find")
  expect laptop.value("Bend of D") == "" and laptop.count(css(".pin[aria-pressed=true]")) == 0
  expect laptop.address() == "/?fresh=1-1"
  laptop.click("Puzzles")
  expect laptop.is_visible("Fresh puzzle 1, started")
  laptop.click("Close")
  laptop.back()
  expect laptop.address() == "/?puzzle=5" and heading(laptop) == "Puzzle 5 One equation"

  third = open_tab("/?puzzle=1&with={with_of(link)}", browser: "third")
  expect third.is_visible("That link's answers couldn't be read.") and third.is_visible("3 to find")
  expect third.stored_keys(:local).is_empty()
}

test "the rim travels with its sign" {
  phone = open_tab("/?fresh=2-5")
  answer(phone, "R", "-15")
  laptop = open_tab(copy_from(phone), browser: "laptop")
  expect labels(laptop) == "−15 40 49 ?4 ?9 124 ?6 ??9 ??6 ?6 ??6 ??1"
  expect laptop.is_visible("8 to find")
}

test "eleven answers fit a link that survives a chat message" {
  phone = open_tab("/?fresh=4-407")
  blanks = blanks_of(:fresh(:all_together, 407))
  expect blanks.size == 12
  fill(phone, blanks[..11])
  link = copy_from(phone)
  expect with_of(link).size <= 100 and with_of(link).bytes.all(byte => byte is '0'..='9' | '-')
  laptop = open_tab(link, browser: "laptop")
  expect laptop.is_visible("1 to find") and labels(laptop) == labels(phone)
}

test "a slip or a hint doesn't enable the button, and a change of device doesn't win the star back" {
  phone = open_tab("/?puzzle=1")
  is_helped = each(false, true)
  if is_helped { phone.click("Hint") } else { answer(phone, "D", "20") }
  expect phone.is_disabled(button)
  answer(phone, "D", "10")
  laptop = open_tab(copy_from(phone), browser: "laptop")
  for (name, bend) in [("E", "7"), ("F", "19")] { answer(laptop, name, bend) }

  score = if is_helped { "some help and no slips" } else { "no hints and 1 slip" }
  expect laptop.is_visible("Solved, with {score}.") and laptop.count(css(".score svg")) == 0
}

test "\"Link copied.\" goes once that link is out of date, and the next one is up to date" {
  tab = open_tab("/?puzzle=1")
  answer(tab, "D", "10")
  _ = copy_from(tab)
  answer(tab, "F", "19")
  expect not tab.is_visible("Link copied.")
  expect copy_from(tab) == "/?puzzle=1&with=0-0-2-7-6-3-10-0-19"
  tab.click("Hint")
  expect not tab.is_visible("Link copied.")
  expect copy_from(tab) == "/?puzzle=1&with=0-1-2-7-6-3-10-0-19"
}

test "a browser that won't copy shows the address, until any tab starts over"
    with Copier = RefusingClipboard {} {
  phone = open_tab("/?puzzle=1")
  answer(phone, "D", "10")
  phone.click(button)
  expect phone.is_focused(by_hand) and not phone.is_visible("Link copied.")
  _ = expect_to_open_with_d_filled(below_host(phone.value(by_hand)))
  start_over(open_tab("/?puzzle=1"))
  expect not phone.is_visible(by_hand) and phone.is_disabled(button)
}

test "the address takes the focus, even where a press leaves it in the answer's field"
    with Copier = RefusingClipboard {} {
  tab = open_tab("/?puzzle=1")
  answer(tab, "D", "10")
  expect tab.is_focused("Bend of E")
  tab.fire_event(button, "click")
  expect tab.is_focused(by_hand)
}

test "on a small phone, the button and the address fit, clear of the keypad"
    with Copier = RefusingClipboard {} {
  set_time_limit(2m)
  (address, blanks) = each(
    ("/?puzzle=1", blanks_of(:book(1))[..1]),
    ("/?fresh=4-407", blanks_of(:fresh(:all_together, 407))[..11]),
  )

  tab = open_on_phone(address, 320, 640)
  fill(tab, blanks)
  tab.tap(button)
  wait(1s)
  expect not tab.overflows_horizontally(css("html"))
  for box in [tab.bounding_box(button), tab.bounding_box(by_hand)] {
    expect box.x >= 0.0 and box.x + box.width <= 320.0
    expect box.y >= 0.0 and box.y + box.height <= tab.bounding_box(css(".entry")).y
  }
}

test "the guide says how to carry on elsewhere" {
  tab = open_tab("/")
  tab.click("How to play")
  expect tab.has_text(css("dialog"), "on another device, press “Copy link to continue” and open")
}
