// The hint, which gives away a little more each time it's asked.
import icons { Icon }
import ./equations { EquationButton }
import ./focus
import ./hinting
import ./moves
import ./notation { letter, signed }
import ./play
import ./steps { Step }
import ./working { introduce, work_out }

pub view HintButton() {
  <button
    type="button"
    disabled={hinting.step is not none}
    on.click={
      moves.ask_for_hint()
      focus.to_answer()
    }
  >
    <Icon name={icons.lightbulb}/>"Hint"
  </button>
}

pub view Hint(step: Step) {
  // On a phone, the keypad would otherwise cover whatever has just been added.
  task stay_in_view {
    restart on hinting.depth

    await next_draw()
    Window.scroll_into_view("hint")
  }

  <section id="hint" class="hint" aria-label="Help with this step">
    <header>
      <h3>{introduce(step)}</h3>
      <button
        class="ghost icon small"
        aria-label="Close the hint"
        on.click={
          hinting.close()
          focus.to_answer()
        }
      >
        <Icon name={icons.x}/>
      </button>
    </header>
    for equation in step.reason.equations() key equation.circle {
      <EquationButton equation={equation}/>
    }
    if hinting.depth != :equations { <Working step={step}/> }
    match hinting.depth {
      :closed | :equations => <More on.press={hinting.show_working()}>"Show the working"</More>
      :working => <More on.press={hinting.show_answer()}>"Show the answer"</More>
      :answer => <p class="working answer">
        "{letter(step.target)} = {signed(play.game.puzzle.packing.bends[step.target])}"
      </p>
    }
  </section>
}

view Working(step: Step) {
  for i, passage in work_out(step, play.game) key i {
    <div>
      <p class="words">{passage.words}</p>
      for j, line in passage.lines key j { <p class="working">{line}</p> }
    </div>
  }
}

view More(children: view(), on.press) {
  <button
    class="small more"
    on.click={
      on.press()
      focus.to_answer()
    }
  >
    children()
  </button>
}
