import icons { Icon }
import site
import widgets/dialog
import widgets/tooltips
import ./attempt { Attempt }
import ./board { Board }
import ./entry { Entry }
import ./equations { EquationList, Rule }
import ./finale { Finale }
import ./focus
import ./guide { Guide }
import ./hint { Hint }
import ./hinting
import ./link_message
import ./moves
import ./navigation
import ./other_tabs { FollowOtherTabs }
import ./play
import ./progress { Progress }
import ./saving
import ./sharing { BrowserCopier, Copier, CopyLink }
import ./shelf { Shelf }

with Copier = BrowserCopier {}

const config = site.Config { base: "./" }

// No handler clears a puzzle's answers unless the player has agreed to it.
claim before Progress.forget { dialog.confirm returned true }

// Nor can one get round that by making an empty save, or by writing to storage in its own way.
claim never uses Progress.new except [saving.saved]

claim never uses Storage.set except [
  moves.submit,
  moves.ask_for_hint,
  navigation.carry_on,
  moves.start_over,
]

// A puzzle or a circle is never changed without clearing what was left from the last one.
claim never uses play.set_id except [moves.open]
claim never uses play.set_selected except [moves.start_on]

view Page() {
  var shows_shelf = false
  var shows_guide = false

  <div class="app">
    <header id="top" class="masthead">
      <h1>"Numbers Between the Circles"</h1>
      <button
        class="ghost"
        aria-label="Start over"
        disabled={play.attempt == Attempt {}}
        on.click={start_over()}
      >
        <Icon name={icons.rotate_ccw}/><span class="wide-only">"Start over"</span>
      </button>
      <button class="ghost" aria-label="Puzzles" on.click={@shows_shelf = true}>
        <Icon name={icons.layout_grid}/><span class="wide-only">"Puzzles"</span>
      </button>
      <button class="ghost" aria-label="How to play" on.click={@shows_guide = true}>
        <Icon name={icons.circle_question_mark}/><span class="wide-only">"How to play"</span>
      </button>
    </header>
    <main>
      <Heading/>
      <div class="stage"><Board/></div>
      <div class="panel">
        if play.is_solved { <Finale/> } else { <Workbench/> }
      </div>
    </main>
    if @shows_shelf {
      <Shelf
        on.open={
          @shows_shelf = false
          focus.get_ready_to_type()
        }
        on.close={@shows_shelf = false}
      />
    }
    if @shows_guide { <Guide on.close={@shows_guide = false}/> }
    <FollowOtherTabs/>
    <dialog.ConfirmDialog/>
    <tooltips.Tooltips/>
  </div>
}

action start_over() {
  skip if running

  id = play.id
  question = "Start {id.title().lower_ascii()} over?"
  detail = "This clears your answers to it, along with its slips, hints and star."
  if await dialog.confirm(question, detail: detail, accept: "Clear it") {
    moves.start_over(id)
    focus.get_ready_to_type()
  }
}

view Heading() {
  <header class="heading">
    <h2>"{play.id.title()} " <span class="chapter">{play.id.chapter().title}</span></h2>
    if not play.is_solved { <p class="remaining">"{play.game.blank_count()} to find"</p> }
    <p id="link-message" role="status" class.good={link_message.outcome == :carried_on}>
      {link_message.outcome?.text else ""}
    </p>
  </header>
}

view Workbench() {
  <Rule/>
  <Entry/>
  <div>
    <div aria-live="polite">
      if hinting.step is some(step) { <Hint step={step}/> }
    </div>
    if hinting.step is none { <EquationList/> }
    <CopyLink key={sharing.link_query}/>
  </div>
}
