// The hint that's on show, and how much of it.
import ./notation { signed }
import ./play
import ./typing

pub type Depth = closed | equations | working | answer

pub var depth = Depth.closed

// A hint is always about the selected circle, and only shows while the save records it.
pub live step = if @depth != :closed
    and play.attempt.was_helped
    and play.game.next_step(play.selected) is some(next)
    and next.target == play.selected {
  next
} else {
  none
}

pub fn show_equations() { @depth = :equations }

pub fn show_working() { @depth = :working }

pub fn show_answer() {
  @depth = :answer
  typing.set_draft(signed(play.puzzle.packing.bends[play.selected]))
}

pub fn close() { @depth = :closed }
