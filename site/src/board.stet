// The drawing of the packing.
import ./focus
import ./layout { Disc }
import ./moves
import ./notation { full_name, letter, signed }
import ./packing { rim }
import ./picture { Picture, scale }
import ./play
import ./tracing
import ./unveiling
import ./verdict { describe }
import ./zooming { Frame }

// Large circles don't get labels to match, which would drown the small ones.
const max_label_radius = 0.2

// A label on a circle smaller than this would be hard to read even when zoomed in.
const label_fineness = 110.0

pub view Board() {
  <Frame>
    <svg
      class="board"
      class.solved={play.is_solved}
      viewBox="-500 -500 1000 1000"
      role={if play.is_solved { "img" } else { "group" }}
      aria-label="Circles"
    >
      <circle class="backdrop" r={scale + 4.0}/>
      if play.is_solved { <Solution/> } else { <Sketch/> }
    </svg>
  </Frame>
}

live pose = play.game.pose(play.sketch, unveiling.relaxed)

view Sketch() {
  live discs = layout.place(play.game.puzzle.packing.equations, @pose)

  for circle, disc in @discs key circle {
    <Choice circle={circle}>
      if circle == rim { <Rim/> } else { <Inner circle={circle} disc={disc}/> }
    </Choice>
  }
  <text class="caption" x="-412" y="480">"Not to scale"</text>
}

view Solution() {
  <g class="choice known"><Rim/></g>
  <g>
    <Picture
      gasket={unveiling.full_gasket}
      pose={@pose}
      fineness={unveiling.fineness}
      kept={play.game.puzzle.size()}
      label_fineness={label_fineness}
    />
  </g>
}

view Inner(circle: Size, disc: Disc) {
  (x, y, radius) = (disc.x * scale, disc.y * scale, disc.radius() * scale)

  <circle class="disc" cx={x} cy={y} r={radius}/>
  <circle class="marker" cx={x} cy={y} r={radius * 0.97 - 3.0}/>
  <Label circle={circle} x={disc.x} y={disc.y} radius={min(disc.radius(), max_label_radius)}/>
}

// The rim has no room inside for its label, so that hangs from it on a tag.
view Rim() {
  <circle class="ring" r={scale + 8.0}/>
  <path class="ring" d="M -345 -345 L -400 -400"/>
  <rect class="disc" x="-492" y="-484" width="136" height="104" rx="18"/>
  <rect class="marker" x="-486" y="-478" width="124" height="92" rx="13"/>
  <Label circle={rim} x={-424.0 / scale} y={-430.0 / scale} radius={0.125}/>
}

view Choice(circle: Size, children: view()) {
  fn choose() {
    moves.select(circle)
    focus.to_answer()
  }

  <g
    id="circle-{letter(circle)}"
    class="choice"
    class.known={play.game.is_known[circle]}
    class.given={play.game.puzzle.is_given[circle]}
    class.pair={tracing.traced is some(equation) and equation.pair().has(circle)}
    class.trio={tracing.traced is some(equation) and equation.trio.has(circle)}
    role="button"
    tabindex="0"
    aria-label="{full_name(circle)} {spoken_label(circle)}"
    aria-pressed={circle == play.selected}
    on.click={choose()}
    on.keydown.enter.prevent={choose()}
    on.keydown.space.prevent={choose()}
  >
    children()
  </g>
}

fn spoken_label(circle: Size) -> Text {
  bend = play.game.label(circle) else return describe(play.game.puzzle.clues[circle])
  "is {signed(bend)}"
}

// A circle's letter over its bend or its clue. It's laid out for a radius of 100, and then scaled.
view Label(circle: Size, x: F64, y: F64, radius: F64) {
  <g class="label" transform="translate({x * scale} {y * scale}) scale({radius * scale / 100.0})">
    <text class="letter" y="-34">{letter(circle)}</text>
    <text class="bend" y="46">
      if play.game.label(circle) is some(bend) {
        {signed(bend)}
      } else {
        {play.game.puzzle.clues[circle].pattern()}
      }
    </text>
  </g>
}
