// The puzzle that's open, and what the player is doing with it.
import storage
import ./book { PuzzleNumber }
import ./progress { Answer, Progress }
import ./setter
import ./verdict { judge }

pub data Reply { text: Text, is_good: Bool }

live saved = storage.slot("progress", Progress {})

pub var number: PuzzleNumber = 1

live recipe = book.recipe_for(@number)
live puzzle = setter.make_puzzle(@recipe)
pub live sketch = setter.sketch_pose(@recipe.seed)
pub live attempt = @saved.value.attempt(@number)
pub live game = @attempt.replay(@puzzle)

pub var selected: Size = @game.next_blank(0) else 0
pub var draft = ""
pub var reply: Reply? = none

pub live can_answer = not @game.is_known[@selected]

pub fn select(circle: Size) {
  if circle == @selected { return }
  @selected = circle
  @draft = ""
  @reply = none
}

pub fn select_next_blank(direction: Int = 1) {
  select(@game.next_blank(@selected, direction) else return)
}

pub fn set_draft(text: Str) {
  @draft = text
  @reply = none
}

pub fn submit() {
  // A reply means that this draft has been judged, so pressing again isn't a second slip.
  if not @can_answer or @reply is not none { return }
  (puzzle_number, circle) = (@number, @selected)
  outcome = judge(@game, circle, @draft)
  text = outcome.message(@game, circle)
  match outcome {
    :right(bend) => {
      @saved.change(it => it.add_answer(puzzle_number, Answer { circle, bend }))
      @draft = ""
      select_next_blank()
    }
    :wrong(_) => @saved.change(it => it.add_slip(puzzle_number))
    :not_a_number | :wrong_sign | :breaks_clue => {}
  }

  @reply = Reply { text, is_good: outcome is :right(_) }
}
