import widgets/tooltips
import ./board { Board }
import ./book
import ./entry { Entry }
import ./equations { EquationList, Rule }
import ./finale { Finale }
import ./hint { Hint }
import ./play

view Page() {
  <div class="app">
    <header class="masthead"><h1>"Numbers Between the Circles"</h1></header>
    <main>
      <Heading/>
      <div class="stage"><Board/></div>
      <div class="panel">
        if play.is_solved { <Finale/> } else { <Workbench/> }
      </div>
    </main>
    <tooltips.Tooltips/>
  </div>
}

view Heading() {
  live chapter = book.chapter_of(play.number)

  <header class="heading">
    <h2>"Puzzle {play.number} " <span class="chapter">{@chapter.title}</span></h2>
    if not play.is_solved { <p class="remaining">"{play.game.blank_count()} to find"</p> }
  </header>
}

view Workbench() {
  <Rule/>
  <Entry/>
  <div>
    <div aria-live="polite">
      if play.hint is some(step) { <Hint step={step}/> }
    </div>
    if play.hint is none { <EquationList/> }
  </div>
}
