// The puzzle that's open, and what the player is doing with it.
import router
import storage
import ./address { address_of, carried_in_address, id_in_address, id_to_open, link_to }
import ./catalog { PuzzleId }
import ./link { read_attempt, write_attempt }
import ./notation { signed }
import ./packing { Equation }
import ./progress { Progress }
import ./verdict { judge }

pub data Reply { text: Text, is_good: Bool }
pub type HintDepth = closed | equations | working | answer

live saved = storage.slot("progress", Progress())

pub live progress = @saved.value

pub var id = id_to_open(@progress)

live puzzle = @id.puzzle()
pub live sketch = @id.sketch()
pub live attempt = @progress.attempt(@id)
pub live game = @attempt.replay(@puzzle)
pub live is_solved = @game.is_solved()

pub var selected: Size = @game.next_blank(0) else 0
pub var draft = ""
pub var reply: Reply? = none

// What came of the link that opened this puzzle.
pub var notice: Reply? = none
pub var pinned: List<Equation> = []
pub var hint_depth = HintDepth.closed
var pointed_at: Equation? = none
var last_seen = @attempt

// A hint is always about the selected circle, and only shows while the save records it.
pub live hint = if @hint_depth != :closed
    and @attempt.was_helped
    and @game.next_step(@selected) is some(step)
    and step.target == @selected {
  step
} else {
  none
}

pub live can_answer = not @game.is_known[@selected]
pub live pinned_elsewhere = @pinned.filter(it => not it.has(@selected) and @game.is_open(it))

pub live listed =
  @hint?.reason.equations() else (@game.open_equations(@selected) + @pinned_elsewhere)

// The equation whose circles are colored in the drawing.
pub live traced = @listed.first_where(it => it == @pointed_at) else @listed.first()

// The query of a link that carries this puzzle on. There's none until a blank has been filled.
pub live link_query: Text? = if @game.is_known == @puzzle.is_given {
  none
} else {
  link_to(@id, write_attempt(@attempt, @puzzle))
}

// The address always names the open puzzle, so that links, reloads and Back all work.
task follow_address {
  restart on router.url

  wanted = id_to_open(@progress)
  if wanted != @id { open(wanted) }
  if id_in_address() is none {
    router.replace(address_of(wanted))
  } else if carried_in_address() is some(text) {
    carry_on(text)
    router.replace(address_of(wanted))
  }
}

fn carry_on(text: Str) {
  carried = read_attempt(text, @puzzle) else {
    @notice = Reply { text: "That link's answers couldn't be read.", is_good: false }
    return
  }

  puzzle_id = @id
  @saved.change(it => it.carry_on(puzzle_id, carried))
  open(puzzle_id)
  @notice = Reply { text: "Carried on from your link.", is_good: true }
}

// Another tab may start this puzzle over, or fill the selected circle. Whatever was typed or said
// here is then out of date, and could give a bend away without costing the star.
task follow_other_tabs {
  restart on @attempt

  if @attempt.was_cleared_since(@last_seen) {
    open(@id)
  } else if not @can_answer {
    start_on(@selected)
  }

  @last_seen = @attempt
}

pub fn go_to(wanted: PuzzleId) {
  if wanted != @id { router.push(address_of(wanted)) }
}

fn open(wanted: PuzzleId) {
  @id = wanted
  @last_seen = @attempt
  @pinned = []
  @notice = none
  start_on(@game.next_blank(0) else 0)
}

pub fn start_over(puzzle_id: PuzzleId) {
  @saved.change(it => it.forget(puzzle_id))
  open(@id)
}

pub fn select(circle: Size) {
  if circle != @selected { start_on(circle) }
}

fn start_on(circle: Size) {
  @selected = circle
  @hint_depth = :closed
  @pointed_at = none
  @draft = ""
  @reply = none
}

pub fn select_next_blank(direction: Int = 1) {
  select(@game.next_blank(@selected, direction) else return)
}

pub fn trace_equation(equation: Equation) { @pointed_at = equation }

pub fn toggle_pin(equation: Equation) {
  if @pinned.has(equation) { @pinned.retain(it => it != equation) } else { @pinned.push(equation) }
}

pub fn set_draft(text: Str) {
  @draft = text
  @reply = none
}

pub fn submit() {
  // A reply means that this draft has been judged, so pressing again isn't a second slip.
  if not @can_answer or @reply is not none { return }
  (puzzle_id, circle) = (@id, @selected)
  outcome = judge(@game, circle, @draft)
  text = outcome.message(@game, circle)
  @saved.change(it => it.record(puzzle_id, circle, outcome))
  if outcome is :right(_) {
    @draft = ""
    select_next_blank()
  }

  @notice = none
  @reply = Reply { text, is_good: outcome is :right(_) }
}

pub fn ask_for_hint() {
  step = @game.next_step(@selected) else return
  select(step.target)
  @hint_depth = :equations
  puzzle_id = @id
  @saved.change(it => it.note_hint(puzzle_id))
}

pub fn show_working() { @hint_depth = :working }

pub fn show_answer() {
  @hint_depth = :answer
  set_draft(signed(@puzzle.packing.bends[@selected]))
}

pub fn close_hint() { @hint_depth = :closed }
