// The puzzle that's open, and what the player is doing with it.
import router
import storage
import ./book { PuzzleNumber }
import ./notation { signed }
import ./packing { Equation }
import ./progress { Answer, Progress }
import ./setter
import ./verdict { judge }

pub data Reply { text: Text, is_good: Bool }
pub type HintDepth = closed | equations | working | answer

live saved = storage.slot("progress", Progress())

pub live progress = @saved.value

pub var number = number_to_open()

live recipe = book.recipe_for(@number)
live puzzle = setter.make_puzzle(@recipe)
pub live sketch = setter.sketch_pose(@recipe.seed)
pub live attempt = @progress.attempt(@number)
pub live game = @attempt.replay(@puzzle)
pub live is_solved = @game.is_solved()

pub var selected: Size = @game.next_blank(0) else 0
pub var draft = ""
pub var reply: Reply? = none
pub var pinned: List<Equation> = []
pub var hint_depth = HintDepth.closed
var pointed_at: Equation? = none
var last_seen = @attempt

// A hint is always about the selected circle, and only shows while the save records it.
pub live hint = if @hint_depth != :closed
    and @attempt.was_helped
    and @game.next_step(@selected) is some(step)
    and step.target == @selected {
  step
} else {
  none
}

pub live can_answer = not @game.is_known[@selected]
pub live pinned_elsewhere = @pinned.filter(it => not it.has(@selected) and @game.is_open(it))

pub live listed =
  @hint?.reason.equations() else (@game.open_equations(@selected) + @pinned_elsewhere)

// The equation whose circles are colored in the drawing.
pub live traced = @listed.first_where(it => it == @pointed_at) else @listed.first()

fn number_in_address() -> PuzzleNumber? { PuzzleNumber.of(try router.query("puzzle")?.to_int()) }

fn number_to_open() -> PuzzleNumber { number_in_address() else @progress.next_unsolved(0) else 1 }

// The address always names the open puzzle, so that links, reloads and Back all work.
task follow_address {
  restart on router.url

  wanted = number_to_open()
  if wanted != @number { open(wanted) }
  if number_in_address() is none { router.replace("?puzzle={wanted}") }
}

// Another tab may start this puzzle over, or fill the selected circle. Whatever was typed or said
// here is then out of date, and could give a bend away without costing the star.
task follow_other_tabs {
  restart on @attempt

  if @attempt.was_cleared_since(@last_seen) {
    open(@number)
  } else if not @can_answer {
    start_on(@selected)
  }

  @last_seen = @attempt
}

pub fn go_to(wanted: PuzzleNumber) {
  if wanted != @number { router.push("?puzzle={wanted}") }
}

fn open(wanted: PuzzleNumber) {
  @number = wanted
  @last_seen = @attempt
  @pinned = []
  start_on(@game.next_blank(0) else 0)
}

pub fn start_over(puzzle_number: PuzzleNumber) {
  @saved.change(it => it.forget(puzzle_number))
  open(@number)
}

pub fn select(circle: Size) {
  if circle != @selected { start_on(circle) }
}

fn start_on(circle: Size) {
  @selected = circle
  @hint_depth = :closed
  @pointed_at = none
  @draft = ""
  @reply = none
}

pub fn select_next_blank(direction: Int = 1) {
  select(@game.next_blank(@selected, direction) else return)
}

pub fn trace_equation(equation: Equation) { @pointed_at = equation }

pub fn toggle_pin(equation: Equation) {
  if @pinned.has(equation) { @pinned.retain(it => it != equation) } else { @pinned.push(equation) }
}

pub fn set_draft(text: Str) {
  @draft = text
  @reply = none
}

pub fn submit() {
  // A reply means that this draft has been judged, so pressing again isn't a second slip.
  if not @can_answer or @reply is not none { return }
  (puzzle_number, circle) = (@number, @selected)
  outcome = judge(@game, circle, @draft)
  text = outcome.message(@game, circle)
  @saved.change(it => it.record(puzzle_number, circle, outcome))
  if outcome is :right(_) {
    @draft = ""
    select_next_blank()
  }

  @reply = Reply { text, is_good: outcome is :right(_) }
}

pub fn ask_for_hint() {
  step = @game.next_step(@selected) else return
  select(step.target)
  @hint_depth = :equations
  puzzle_number = @number
  @saved.change(it => it.note_hint(puzzle_number))
}

pub fn show_working() { @hint_depth = :working }

pub fn show_answer() {
  @hint_depth = :answer
  set_draft(signed(@puzzle.packing.bends[@selected]))
}

pub fn close_hint() { @hint_depth = :closed }
