// The moves that change several parts of the page's state at once.
import ./catalog { PuzzleId }
import ./hinting
import ./link_message
import ./pins
import ./play
import ./saving
import ./tracing
import ./typing
import ./verdict { judge }

// The player's own moves go through `navigation.go_to`, so that the address keeps up.
pub fn open(id: PuzzleId) {
  play.set_id(id)
  reset()
}

// Drops all that isn't saved of the open puzzle, and goes to its first blank.
pub fn reset() {
  pins.clear()
  link_message.clear()
  start_on(play.game.next_blank(0) else 0)
}

pub fn start_over(id: PuzzleId) {
  saving.forget(id)
  reset()
}

// Selects a circle afresh, even if it's selected already.
pub fn start_on(circle: Size) {
  play.set_selected(circle)
  hinting.close()
  tracing.clear()
  typing.clear()
}

pub fn select(circle: Size) {
  if circle != play.selected { start_on(circle) }
}

pub fn select_next_blank(direction: Int = 1) {
  select(play.game.next_blank(play.selected, direction) else return)
}

// Returns whether that filled the selected circle.
pub fn submit() -> Bool {
  // A reply means that this draft has been judged, so pressing again isn't a second slip.
  if not play.can_answer or typing.reply is not none { return false }
  circle = play.selected
  outcome = judge(play.game, circle, typing.draft)
  text = outcome.message(play.game, circle)
  saving.record(play.id, circle, outcome)
  is_right = outcome is :right(_)
  if is_right {
    typing.clear()
    select_next_blank()
  }

  link_message.clear()
  typing.show_reply(text, is_right)
  is_right
}

pub fn ask_for_hint() {
  step = play.game.next_step(play.selected) else return
  select(step.target)
  hinting.show_equations()
  saving.note_hint(play.id)
}
