// Another tab may start this puzzle over, or fill the selected circle. Whatever was typed or said
// here is then out of date, and could give a bend away without costing the star.
import ./moves
import ./play

// It draws nothing.
pub view FollowOtherTabs() {
  var last_id = play.id
  var last_attempt = play.attempt

  task follow {
    restart on play.id, play.attempt

    if play.id == @last_id and play.attempt.was_cleared_since(@last_attempt) {
      moves.reset()
    } else if not play.can_answer {
      moves.start_on(play.selected)
    }

    @last_id = play.id
    @last_attempt = play.attempt
  }
}
