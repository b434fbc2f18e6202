// Equations, written with the same colors that the drawing gives their circles.
import icons { Icon }
import ./notation { letter, signed }
import ./packing { Equation }
import ./play

pub view Rule() {
  <p class="rule">
    "Find each circle's "
    <i>"bend"</i>
    ", a number that grows as the circle shrinks. For any touching "
    <b class="trio">"trio"</b>
    ", the "
    <b class="pair">"pair"</b>
    " that touch all three total twice the trio's sum."
  </p>
}

pub view EquationList() {
  <section aria-label="Equations">
    <h3>
      "Equations with " <i>{letter(play.selected)}</i>
      if not play.pinned_elsewhere.is_empty() { ", and those you pinned" }
    </h3>
    <p class="advice muted">{play.id.chapter().advice}</p>
    for equation in play.listed key equation.circle {
      <div class="line"><EquationButton equation={equation}/><Pin equation={equation}/></div>
    }
    if play.listed.is_empty() {
      <p class="muted">"They're all complete. Choose a blank circle."</p>
    }
  </section>
}

pub view EquationButton(equation: Equation) {
  <button
    class="plain equation"
    aria-current={play.traced == equation}
    on.pointerenter={play.trace_equation(equation)}
    on.focus={play.trace_equation(equation)}
    on.click={play.trace_equation(equation)}
  >
    <span class="pair"><Sum circles={equation.pair()}/></span>
    " = 2 × ("
    <span class="trio"><Sum circles={equation.trio.circles()}/></span>
    ")"
  </button>
}

view Sum(circles: [Size]) {
  for i, circle in circles key circle {
    if i > 0 { " + " }
    if play.game.label(circle) is some(bend) {
      <span class="term">{signed(bend)}</span>
    } else {
      <i class="term blank">{letter(circle)}</i>
    }
  }
}

view Pin(equation: Equation) {
  <button
    class="ghost icon pin"
    aria-label="Pin {letter(equation.twin)} + {letter(equation.circle)}"
    aria-pressed={play.pinned.has(equation)}
    data-tip="Keep this in view while you look at other circles"
    on.click={play.toggle_pin(equation)}
  >
    <Icon name={icons.pin}/>
  </button>
}
