// The puzzle that's open, what's saved of it, and the circle that's selected.
import ./address { id_to_open }
import ./catalog { PuzzleId }
import ./saving

pub var id = id_to_open(saving.progress)

pub live puzzle = @id.puzzle()
pub live sketch = @id.sketch()
pub live attempt = saving.progress.attempt(@id)
pub live game = @attempt.replay(@puzzle)
pub live is_solved = @game.is_solved()

pub var selected: Size = @game.next_blank(0) else 0

pub live can_answer = not @game.is_known[@selected]

// These two are for moves.stet, which also clears what's left from the last puzzle or circle.
pub fn set_id(wanted: PuzzleId) { @id = wanted }
pub fn set_selected(circle: Size) { @selected = circle }
