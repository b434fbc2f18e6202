// Where the selected circle's bend is typed.
import icons { Icon }
import notices { Notice, Notices }
import ./focus
import ./hint { HintButton }
import ./moves
import ./notation { letter, signed }
import ./play
import ./typing
import ./zooming

const max_length = 5

fn check() {
  was_right = moves.submit()
  if was_right and not play.is_solved { zooming.follow_selection() }
  focus.to_answer()
}

fn go_to_next_blank(direction: Int) {
  moves.select_next_blank(direction: direction)
  zooming.follow_selection()
}

pub view Entry() {
  live label = play.game.label(play.selected)

  <form class="entry" on.submit={check()}>
    <div class="answer">
      <span class="name" aria-hidden="true"><i>{letter(play.selected)}</i>" ="</span>
      <input
        id="bend"
        aria-label="Bend of {letter(play.selected)}"
        aria-describedby="reply"
        aria-invalid={typing.reply?.is_good == false}
        autocomplete="off"
        autofocus
        inputmode="none"
        maxlength={max_length}
        readonly={not play.can_answer}
        placeholder={play.game.puzzle.clues[play.selected].pattern()}
        value={if @label is some(bend) { signed(bend) } else { typing.draft }}
        on.input={typing.set_draft(value)}
        on.keydown.down.prevent={go_to_next_blank(1)}
        on.keydown.up.prevent={go_to_next_blank(-1)}
      />
      <button class="primary" disabled={not play.can_answer}>"Check"</button>
      <HintButton/>
    </div>
    <div class="reply-room">
      <p id="reply" role="status" class.good={typing.reply?.is_good == true}>
        {typing.reply?.text else ""}
      </p>
    </div>
    <Keypad/>
    // Left to itself, Stet shows these at the foot of the window, where the keypad is.
    <div class="notices"><Notices show={Warning}/><Notices status show={Warning}/></div>
  </form>
}

// Stet's own notice that the browser won't save.
view Warning(notice: Notice) {
  <span>{notice.text}</span>
  for option in notice.choices key option.choice {
    <notices.Button notice={notice} choice={option.choice} on.click={focus.to_answer()}>
      {option.label}
    </notices.Button>
  }
}

// A phone's own keyboard would cover the drawing, and its number pad may have no minus sign.
view Keypad() {
  <fieldset class="keypad" aria-label="Keypad" disabled={not play.can_answer}>
    for digit in 1..=5 { <Key symbol="{digit}"/> }
    <button type="button" aria-label="Delete" on.click={delete_last()}>
      <Icon name={icons.delete}/>
    </button>
    for digit in [6, 7, 8, 9, 0] { <Key symbol="{digit}"/> }
    <Key symbol="−"/>
  </fieldset>
}

view Key(symbol: Str) {
  fn press() {
    if typing.draft.char_count() < max_length { typing.set_draft(typing.draft + symbol) }
  }

  <button type="button" on.click={press()}>{symbol}</button>
}

fn delete_last() {
  var draft = copy typing.draft
  _ = draft.pop()
  typing.set_draft(draft)
}
