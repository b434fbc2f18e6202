// The frame that the drawing is zoomed in, which follows the keyboard from circle to circle.
import browser
import extra/gestures { Motion }
import extra/zoomable { Zoom, Zoomable }
import extra/zoomable/zoom as zoom_rules { Extent, drawn_at }
import ./notation { letter }
import ./play

const max_scale = 8.0

var zoom = Zoom.new()

// Each puzzle, and its solution, begins with the whole drawing in view.
task show_all {
  restart on play.id, play.is_solved

  @zoom = Zoom.new()
}

pub view Frame(children: view()) {
  <Zoomable
    id="frame"
    label="The packing"
    key={(play.id, play.is_solved)}
    zoom={edit @zoom}
    most={max_scale}
    on.keydown={if event.key == "Tab" { follow_tab() }}
  >
    children()
  </Zoomable>
}

// This never scrolls the page, which could take the answer's field out of sight.
pub action follow_selection() {
  restart if running

  if @zoom.scale == 1.0 { return }
  await next_draw()
  show(document.query_selector("#circle-{letter(play.selected)} .label") else return)
}

action follow_tab() {
  restart if running

  if @zoom.scale == 1.0 { return }
  scrolled = window.scroll_y
  _ = await Window.next_frame()
  label = document.query_selector(".choice:focus .label") else return

  // The browser has scrolled to where the circle would be if there were no frame.
  window.scroll_to(top: scrolled)
  show(label)

  // The frame itself may be partly off the screen.
  down = settled(label).1.within(measure(frame()).1)
  if not screen_down().holds(down) {
    window.scroll_by(top: down.middle() - screen_down().middle())
  }
}

// Moves the drawing to put a label in the middle of what can be seen, unless it's already in sight.
fn show(label: browser.Element) {
  (across, down) = settled(label)
  (frame_across, frame_down) = measure(frame())
  on_screen = frame_down.within(screen_down())
  seen_down = if on_screen.size() >= down.size() { on_screen } else { frame_down }
  buttons = frame().query_selector_all("button").map(button => measure(button))
  is_covered = buttons.any(button => button.0.overlaps(across) and button.1.overlaps(down))
  if frame_across.holds(across) and seen_down.holds(down) and not is_covered { return }

  (dx, dy) = (frame_across.middle() - across.middle(), seen_down.middle() - down.middle())
  @zoom.follow(
    Motion { x: 0.0, y: 0.0, dx, dy },
    extent(frame_across),
    extent(frame_down),
    max_scale,
  )
}

// Where a label will be once the drawing has stopped gliding.
fn settled(label: browser.Element) -> (Span, Span) {
  board = label.closest(".board") else panic("a label is in the drawing")
  (part, whole, outer) = (measure(label), measure(board), measure(frame()))
  (zoomed(part.0, whole.0, outer.0, @zoom.x), zoomed(part.1, whole.1, outer.1, @zoom.y))
}

fn zoomed(part: Span, whole: Span, outer: Span, middle: F64) -> Span {
  shares = [part.start, part.end].map(it => (it - whole.start) / whole.size())
  ends = shares.map(share => outer.start + drawn_at(share, middle, @zoom.scale, extent(outer)))
  Span { start: ends[0], end: ends[1] }
}

// The whole drawing just fills its frame.
fn extent(outer: Span) -> Extent { Extent.new(outer.size(), outer.size()) }

fn frame() -> browser.Element {
  document.get_element_by_id("frame") else panic("the frame is always drawn")
}

// Where an element is, across and then down.
fn measure(element: browser.Element) -> (Span, Span) {
  box = element.get_bounding_client_rect()
  (Span { start: box.left, end: box.right }, Span { start: box.top, end: box.bottom })
}

fn screen_down() -> Span { Span { start: 0.0, end: window.inner_height } }

// A stretch of the window, across or down, in pixels.
data Span { start: F64, end: F64 }

fn Span.size(self) -> F64 { @end - @start }
fn Span.middle(self) -> F64 { (@start + @end) / 2.0 }
fn Span.holds(self, other: Span) -> Bool { @start <= other.start and other.end <= @end }
fn Span.overlaps(self, other: Span) -> Bool { @within(other).size() > 0.0 }

// Its size is negative if the two don't meet.
fn Span.within(self, other: Span) -> Span {
  Span { start: max(@start, other.start), end: min(@end, other.end) }
}
