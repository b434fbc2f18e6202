// The clock for a solved puzzle: first the sketch relaxes, and then its gaps fill up.
import ./gasket { Gasket, full_fineness }
import ./play

const relax_ms = 2400.0
const fill_ms = 2600.0

var elapsed_ms = 0.0

// Once the player has moved the slider, it's theirs.
var chosen_percent: Int? = none

pub live full_gasket = Gasket(play.game.puzzle.packing, full_fineness)

pub live relaxed = if @chosen_percent is some(percent) {
  F64(percent) / 100.0
} else {
  ease(@elapsed_ms / relax_ms)
}

// Extra circles are drawn if they're at most this many times smaller than the rim.
pub live fineness = F64(full_fineness).pow(((@elapsed_ms - relax_ms) / fill_ms).clamp(0.0, 1.0))

pub fn choose_percent(percent: Int) { @chosen_percent = percent }

fn ease(time: F64) -> F64 {
  share = min(time, 1.0)
  share * share * (3.0 - 2.0 * share)
}

task unveil {
  restart on play.id, play.is_solved

  @elapsed_ms = 0.0
  @chosen_percent = none
  if not play.is_solved { return }
  if Window.matches_media("(prefers-reduced-motion: reduce)") { @elapsed_ms = relax_ms + fill_ms }
  start = await Window.next_frame()
  while @elapsed_ms < relax_ms + fill_ms {
    now = await Window.next_frame()
    @elapsed_ms = now - start
  }
}
