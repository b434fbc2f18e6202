// The list of puzzles, where each one that's solved shows its true picture.
import icons { Icon }
import widgets/dialog
import ./book { puzzle_count }
import ./catalog { PuzzleId }
import ./chapter { Chapter }
import ./gasket { Gasket }
import ./layout
import ./navigation
import ./next_puzzle { next_unsolved }
import ./packing { Packing }
import ./picture { Picture }
import ./play
import ./saving
import ./standing { Standing }
import ./tally { Tally, fresh_standings }

const thumbnail_fineness = 40

pub view Shelf(on.open, on.close) {
  live solved = Chapter.all.sum(
    chapter => book.numbers_in(chapter)
      .count(number => saving.progress.standing(:book(number)).is_solved)
  )

  <dialog.Dialog class="shelf" aria-label="All the puzzles" on.close={on.close()}>
    <header>
      <h2>"{@solved} of {puzzle_count} packings revealed"</h2>
      <button class="ghost icon" aria-label="Close" on.click={on.close()}>
        <Icon name={icons.x}/>
      </button>
    </header>
    for chapter in Chapter.all {
      <section>
        <h3 id="chapter-{chapter.name}">{chapter.title}</h3>
        <p class="muted">{chapter.advice}</p>
        <div class="tiles">
          for number in book.numbers_in(chapter) { <Tile id={:book(number)} on.open={on.open()}/> }
        </div>
        <FreshPuzzles chapter={chapter} on.open={on.open()}/>
      </section>
    }
  </dialog.Dialog>
}

view FreshPuzzles(chapter: Chapter, on.open) {
  live tally = Tally(fresh_standings(saving.progress, chapter))

  <div class="fresh">
    <div class="row">
      <FreshButton chapter={chapter} aria-describedby="chapter-{chapter.name}" on.open={on.open()}/>
      if @tally.solved > 0 {
        <span class="tally muted">
          "{@tally.solved} fresh solved, {@tally.starred} with a star"
        </span>
      }
    </div>
    if not @tally.tiles.is_empty() {
      <div class="tiles">
        for number in @tally.tiles { <Tile id={:fresh(chapter, number)} on.open={on.open()}/> }
      </div>
    }
  </div>
}

pub view FreshButton(chapter: Chapter, on.open, ...button) {
  live lowest = next_unsolved(saving.progress, :fresh(chapter))

  fn open() {
    navigation.go_to(@lowest else return)
    on.open()
  }

  <button disabled={@lowest is none} on.click={open()} ...>"Fresh puzzle"</button>
}

view Tile(id: PuzzleId, on.open) {
  live standing = saving.progress.standing(id)

  <button
    class="plain tile"
    aria-label="{id.title()}{spoken(@standing)}"
    aria-current={id == play.id}
    on.click={
      navigation.go_to(id)
      on.open()
    }
  >
    if @standing.is_solved {
      <Thumbnail id={id}/>
      <span class="tag">"{id.number()}"</span>
      if @standing == :starred { <span class="star"><Icon name={icons.star}/></span> }
    } else {
      <span class="cover" class.started={@standing == :started}>"{id.number()}"</span>
    }
  </button>
}

table spoken(standing: Standing) -> Str {
  :untouched => ""
  :started   => ", started"
  :solved    => ", solved"
  :starred   => ", solved with a star"
}

view Thumbnail(id: PuzzleId) {
  live gasket = Gasket(Packing(id.root()), thumbnail_fineness)
  live pose = layout.true_pose(@gasket.packing.bends, id.sketch().rotation)

  <svg class="thumbnail" viewBox="-500 -500 1000 1000" aria-hidden="true">
    <circle class="backdrop" r="500"/>
    <Picture gasket={@gasket} pose={@pose} fineness={F64(thumbnail_fineness)}/>
  </svg>
}
