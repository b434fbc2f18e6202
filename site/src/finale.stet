// What's beside the drawing once a puzzle is solved.
import icons { Icon }
import ./gasket { modulus }
import ./navigation
import ./next_puzzle { next_unsolved }
import ./notation { signed }
import ./play
import ./saving
import ./shelf { FreshButton }
import ./unveiling

pub view Finale() {
  <section class="finale" aria-label="Solved">
    <Score/>
    <Onward/>
    <Proportions/>
    <Remainders/>
    <Descartes/>
  </section>
}

view Onward() {
  live next = next_unsolved(saving.progress, play.id.series(), after: play.id.number())

  if @next is some(id) {
    <button class="primary next" on.click={navigation.go_to(id)}>
      "Next puzzle"<Icon name={icons.arrow_right}/>
    </button>
  } else if play.id is :book(_) {
    <p class="score">"You've revealed every packing in the book."</p>
    <FreshButton class="primary next" chapter={play.id.chapter()}/>
  } else {
    <p class="score">"You've solved every fresh puzzle in this chapter."</p>
  }
}

view Score() {
  live slips = if play.attempt.slips == 0 {
    "no slips"
  } else {
    Int(play.attempt.slips).with_noun("slip", "slips")
  }

  live help = if play.attempt.was_helped { "some help" } else { "no hints" }

  <p class="score" tabindex="-1" autofocus>
    if saving.progress.standing(play.id) == :starred { <Icon name={icons.star}/> }
    "Solved, with {@help} and {@slips}."
  </p>
}

view Proportions() {
  live percent = (unveiling.relaxed * 100.0).round().to_int_clamped(0, 100)

  <div>
    <p>
      "In its true proportions, each circle's radius is 1 divided by its bend. "
      "The same rule goes on filling the gaps with whole numbers forever."
    </p>
    <div class="slider">
      <span>"Sketch"</span>
      <input
        type="range"
        aria-label="How true to scale"
        min="0"
        max="100"
        value={@percent}
        on.input={unveiling.choose_percent(value)}
      />
      <span>"True"</span>
    </div>
  </div>
}

view Remainders() {
  <div>
    <h3>"What the colors mean"</h3>
    <p>"Divide any bend by {modulus}. However deep you go, only these remainders turn up."</p>
    <ul class="remainders">
      for color, remainder in unveiling.full_gasket.remainders key color {
        <li class="tone-{color}">"{remainder}"</li>
      }
    </ul>
  </div>
}

view Descartes() {
  live four = play.game.puzzle.packing.bends[..4].sorted()
  live bends = @four.map(bend => signed(bend)).join(" + ")
  live squares = @four.map(bend => "{bend * bend}").join(" + ")

  <div>
    <h3>"Where the rule comes from"</h3>
    <p>
      "In 1643, Descartes found that when four circles all touch, "
      "their bends' sum squared is twice the sum of their squares."
    </p>
    <p class="identity">"({@bends})² = {@four.sum() * @four.sum()}"</p>
    <p class="identity">"2 × ({@squares}) = {2 * @four.sum(bend => bend * bend)}"</p>
    <p>"Fix a trio, and that's a quadratic in the fourth bend. Its two roots are the pair."</p>
  </div>
}
