// The equations that the player keeps in view while looking at other circles.
import ./packing { Equation }
import ./play

pub var pinned: List<Equation> = []

// Those that aren't finished, and aren't the selected circle's own.
pub live elsewhere = @pinned.filter(it => not it.has(play.selected) and play.game.is_open(it))

pub fn toggle(equation: Equation) {
  if @pinned.has(equation) { @pinned.retain(it => it != equation) } else { @pinned.push(equation) }
}

pub fn clear() { @pinned = [] }
