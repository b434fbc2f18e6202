// How to play, with an example of each kind of step.
import icons { Icon }
import widgets/dialog

pub view Guide(on.close) {
  <dialog.Dialog class="guide" aria-label="Guide" on.close={on.close()}>
    <header>
      <h2>"How to play"</h2>
      <button class="ghost icon" aria-label="Close" on.click={on.close()}>
        <Icon name={icons.x}/>
      </button>
    </header>
    <div class="opening">
      <Diagram/>
      <div>
        <p>
          "A circle's "
          <b>"bend"</b>
          " is 1 divided by its radius, so it grows as the circle shrinks. "
          "The rim curves round the others, so its bend is negative."
        </p>
        <p>
          "For any trio of touching circles, two others touch all three. "
          "That pair's bends total twice the trio's sum."
        </p>
        <p class="sum">"2 + 6 = 2 × (−1 + 2 + 3)"</p>
      </div>
    </div>
    <p>
      "Find every blank. The sketch isn't to scale, so go by the numbers. "
      "In a clue, each ? hides one digit, so ??7 could be 107 but not 17."
    </p>
    <Techniques/>
    <p class="muted">
      "Choose a circle, type its bend and press Enter. ↑ and ↓ move between the blanks. "
      "Solve a puzzle with no hints and no slips to earn a star. "
      "To carry on with a puzzle on another device, press “Copy link to continue” "
      "and open the link there."
    </p>
  </dialog.Dialog>
}

view Techniques() {
  <div class="techniques">
    <div>
      <h3>"One equation"</h3>
      <p>"Four bends give the fifth."</p>
      <p class="sum">"3 + A = 2 × 7" <br/> "so A = 11"</p>
    </div>
    <div>
      <h3>"Last digits"</h3>
      <p>"Clues can settle two blanks."</p>
      <p class="sum">"?1 + ?4 = 25" <br/> "must be 11 + 14"</p>
    </div>
    <div>
      <h3>"Two equations"</h3>
      <p>"Shared blanks can cancel."</p>
      <p class="sum">"A + B − 2C = 5" <br/> "B − 2C = −9" <br/> "so A = 14"</p>
    </div>
  </div>
}

view Diagram() {
  <svg
    viewBox="-64 -64 128 128"
    role="img"
    aria-label="Circles of bends 2, 2, 3 and 6, in a rim of bend −1"
  >
    <circle class="rim" r="61.5"/>
    <circle class="pair" cx="-30" r="30"/>
    <circle class="trio" cx="30" r="30"/>
    <circle class="trio" cy="-40" r="20"/>
    <circle class="pair" cx="30" cy="-40" r="10"/>
    <text x="-55" y="-49">"−1"</text>
    <text x="-30" y="5">"2"</text>
    <text x="30" y="5">"2"</text>
    <text y="-35">"3"</text>
    <text x="30" y="-35">"6"</text>
  </svg>
}
