// Where the focus goes, and when the page scrolls back to its top.
import ./play

pub fn to_answer() {
  if not play.is_solved { Window.focus("bend") }
}

// For when a dialog has led into a puzzle, which may be the one that was already open.
pub action get_ready_to_type() {
  restart if running

  await show_from_the_top(takes_focus: true)
}

task follow_puzzle {
  restart on play.id, play.is_solved

  await show_from_the_top()
}

// A phone may have been scrolled down to the equations, where the drawing's change would be missed.
fn show_from_the_top(takes_focus: Bool = false) {
  // A dialog gives the focus back to its button as it closes, so this waits until it has.
  await next_draw()

  // The focus moves first, since on a short screen that scrolls past the drawing.
  if takes_focus { to_answer() }
  Window.scroll_into_view("top")
}
