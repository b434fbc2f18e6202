// Equations, written with the same colors that the drawing gives their circles.
import icons { Icon }
import ./notation { letter, signed }
import ./packing { Equation }
import ./pins
import ./play
import ./tracing

pub view Rule() {
  <p class="rule">
    "Find each circle's "
    <i>"bend"</i>
    ", a number that grows as the circle shrinks. For any touching "
    <b class="trio">"trio"</b>
    ", the "
    <b class="pair">"pair"</b>
    " that touch all three total twice the trio's sum."
  </p>
}

pub view EquationList() {
  <section aria-label="Equations">
    <h3>
      "Equations with " <i>{letter(play.selected)}</i>
      if not pins.elsewhere.is_empty() { ", and those you pinned" }
    </h3>
    <p class="advice muted">{play.id.chapter().advice}</p>
    for equation in tracing.listed key equation.circle {
      <div class="line"><EquationButton equation={equation}/><Pin equation={equation}/></div>
    }
    if tracing.listed.is_empty() {
      <p class="muted">"They're all complete. Choose a blank circle."</p>
    }
  </section>
}

pub view EquationButton(equation: Equation) {
  <button
    class="plain equation"
    aria-current={tracing.traced == equation}
    on.pointerenter={tracing.point_at(equation)}
    on.focus={tracing.point_at(equation)}
    on.click={tracing.point_at(equation)}
  >
    <span class="pair"><Sum circles={equation.pair()}/></span>
    " = 2 × ("
    <span class="trio"><Sum circles={equation.trio.circles()}/></span>
    ")"
  </button>
}

view Sum(circles: [Size]) {
  for i, circle in circles key circle {
    if i > 0 { " + " }
    if play.game.label(circle) is some(bend) {
      <span class="term">{signed(bend)}</span>
    } else {
      <i class="term blank">{letter(circle)}</i>
    }
  }
}

view Pin(equation: Equation) {
  <button
    class="ghost icon pin"
    aria-label="Pin {letter(equation.twin)} + {letter(equation.circle)}"
    aria-pressed={pins.pinned.has(equation)}
    data-tip="Keep this in view while you look at other circles"
    on.click={pins.toggle(equation)}
  >
    <Icon name={icons.pin}/>
  </button>
}
