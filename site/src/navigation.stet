// The address always names the open puzzle, so that links, reloads and Back all work.
import router
import ./address { address_of, carried_in_address, id_in_address, id_to_open }
import ./catalog { PuzzleId }
import ./link { read_attempt }
import ./link_message
import ./moves
import ./play
import ./saving

pub fn go_to(wanted: PuzzleId) {
  if wanted != play.id { router.push(address_of(wanted)) }
}

task follow_address {
  restart on router.url

  wanted = id_to_open(saving.progress)
  if wanted != play.id { moves.open(wanted) }
  if id_in_address() is none {
    router.replace(address_of(wanted))
  } else if carried_in_address() is some(text) {
    carry_on(text)
    router.replace(address_of(wanted))
  }
}

fn carry_on(text: Str) {
  carried = read_attempt(text, play.puzzle) else {
    link_message.show(:unreadable)
    return
  }

  saving.carry_on(play.id, carried)
  moves.reset()
  link_message.show(:carried_on)
}
