// Where the selected circle's bend is typed.
import ./hint { HintButton }
import ./notation { letter, signed }
import ./play

pub fn focus() {
  if not play.is_solved { Window.focus("bend") }
}

pub view Entry() {
  live label = play.game.label(play.selected)

  <form
    class="entry"
    on.submit={
      play.submit()
      focus()
    }
  >
    <div class="answer">
      <span class="name" aria-hidden="true"><i>{letter(play.selected)}</i>" ="</span>
      <input
        id="bend"
        aria-label="Bend of {letter(play.selected)}"
        aria-describedby="reply"
        aria-invalid={play.reply?.is_good == false}
        autocomplete="off"
        maxlength="5"
        readonly={not play.can_answer}
        placeholder={play.game.puzzle.clues[play.selected].pattern()}
        value={if @label is some(bend) { signed(bend) } else { play.draft }}
        on.input={play.set_draft(value)}
        on.keydown.down.prevent={play.select_next_blank()}
        on.keydown.up.prevent={play.select_next_blank(direction: -1)}
      />
      <button class="primary" disabled={not play.can_answer}>"Check"</button>
      <HintButton/>
    </div>
    <p id="reply" role="status" class.good={play.reply?.is_good == true}>
      {play.reply?.text else ""}
    </p>
  </form>
}
