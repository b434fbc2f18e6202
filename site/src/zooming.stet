// The frame that the drawing is zoomed in, which follows the keyboard from circle to circle.
import browser
import extra/gestures { Motion }
import extra/zoomable { Zoom, Zoomable }
import extra/zoomable/zoom as zoom_rules { Extent, drawn_at }
import ./notation { letter }
import ./play

const max_scale = 8.0

var zoom = Zoom.new()

// Each puzzle, and its solution, begins with the whole drawing in view.
task show_all {
  restart on play.id, play.is_solved

  @zoom = Zoom.new()
}

// The zoom is kept here, so a new key doesn't reset it. The key replaces the frame, since the old
// one would glide back to the whole drawing, and this should jump.
pub view Frame(children: view()) {
  <Zoomable
    id="frame"
    label="The packing"
    key={(play.id, play.is_solved)}
    zoom={edit @zoom}
    most={max_scale}
    on.keydown={if event.key == "Tab" { follow_tab() }}
  >
    children()
  </Zoomable>
}

// This never scrolls the page, which could take the answer's field out of sight.
pub action follow_selection() {
  restart if running

  if @zoom.scale == 1.0 { return }
  await next_draw()
  bring_into_sight(document.query_selector("#circle-{letter(play.selected)} .label") else return)
}

action follow_tab() {
  restart if running

  if @zoom.scale == 1.0 { return }
  scrolled = window.scroll_y
  _ = await Window.next_frame()
  label = document.query_selector(".choice:focus .label") else return

  // The browser has scrolled to where the circle would be if there were no frame.
  window.scroll_to(top: scrolled)
  bring_into_sight(label)

  // The frame itself may be partly off the screen.
  down = once_settled(label).down.shared_with(area_of(frame()).down)
  if not screen_down().holds(down) {
    window.scroll_by(top: down.middle() - screen_down().middle())
  }
}

// Moves the drawing to put a label in the middle of what can be seen, unless it's already in sight.
fn bring_into_sight(label: browser.Element) {
  (target, outer) = (once_settled(label), area_of(frame()))
  on_screen = outer.down.shared_with(screen_down())
  seen_down = if on_screen.size() >= target.down.size() { on_screen } else { outer.down }
  is_covered = frame().query_selector_all("button").any(button => area_of(button).overlaps(target))
  if outer.across.holds(target.across) and seen_down.holds(target.down) and not is_covered {
    return
  }

  dx = outer.across.middle() - target.across.middle()
  dy = seen_down.middle() - target.down.middle()
  @zoom.follow(
    Motion { x: 0.0, y: 0.0, dx, dy },
    extent(outer.across),
    extent(outer.down),
    max_scale,
  )
}

// Where a label will be once the drawing has stopped gliding.
fn once_settled(label: browser.Element) -> Area {
  board = label.closest(".board") else panic("a label is in the drawing")
  (part, whole, outer) = (area_of(label), area_of(board), area_of(frame()))
  Area {
    across: place_in_frame(part.across, whole.across, outer.across, @zoom.x),
    down: place_in_frame(part.down, whole.down, outer.down, @zoom.y),
  }
}

// Where the zoom puts `part` of the `whole` drawing, in a frame that spans `outer`.
fn place_in_frame(part: Span, whole: Span, outer: Span, middle: F64) -> Span {
  shares = [part.start, part.end].map(it => (it - whole.start) / whole.size())
  ends = shares.map(share => outer.start + drawn_at(share, middle, @zoom.scale, extent(outer)))
  Span { start: ends[0], end: ends[1] }
}

// The whole drawing just fills its frame.
fn extent(outer: Span) -> Extent { Extent.new(outer.size(), outer.size()) }

fn frame() -> browser.Element {
  document.get_element_by_id("frame") else panic("the frame is always drawn")
}

fn area_of(element: browser.Element) -> Area {
  box = element.get_bounding_client_rect()
  Area {
    across: Span { start: box.left, end: box.right },
    down: Span { start: box.top, end: box.bottom },
  }
}

fn screen_down() -> Span { Span { start: 0.0, end: window.inner_height } }

// A rectangle in the window.
data Area { across: Span, down: Span }

fn Area.overlaps(self, other: Area) -> Bool {
  @across.overlaps(other.across) and @down.overlaps(other.down)
}

// A stretch of the window, across or down, in pixels.
data Span { start: F64, end: F64 }

fn Span.size(self) -> F64 { @end - @start }
fn Span.middle(self) -> F64 { (@start + @end) / 2.0 }
fn Span.holds(self, other: Span) -> Bool { @start <= other.start and other.end <= @end }
fn Span.overlaps(self, other: Span) -> Bool { @shared_with(other).size() > 0.0 }

// Its size is negative if the two don't meet.
fn Span.shared_with(self, other: Span) -> Span {
  Span { start: max(@start, other.start), end: min(@end, other.end) }
}
