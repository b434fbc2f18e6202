// The drawing of the packing.
import extra/zoomable { Zoomable }
import ./layout { Disc }
import ./notation { full_name, letter, signed }
import ./packing { rim }
import ./play

// The rim's radius, in the drawing's units.
const scale = 480.0

// Large circles don't get labels to match, which would drown the small ones.
const max_label_radius = 0.2

pub view Board() {
  live discs = layout.place(play.game.puzzle.packing.equations, play.sketch)

  <Zoomable label="The packing" key={play.number}>
    <svg class="board" viewBox="-500 -500 1000 1000" role="group" aria-label="Circles">
      <circle class="backdrop" r={scale}/>
      <Rim/>
      for circle, disc in @discs if circle != rim key circle {
        <Choice circle={circle}>
          <circle class="disc" cx={disc.x * scale} cy={disc.y * scale} r={disc.radius() * scale}/>
          <Label
            circle={circle}
            x={disc.x}
            y={disc.y}
            radius={min(disc.radius(), max_label_radius)}
          />
        </Choice>
      }
    </svg>
  </Zoomable>
}

// The rim has no room inside for its label, so that hangs from it on a tag.
view Rim() {
  <Choice circle={rim}>
    <circle class="ring" r={scale + 8.0}/>
    <path class="ring" d="M -345 -345 L -400 -400"/>
    <rect class="disc" x="-492" y="-484" width="136" height="104" rx="18"/>
    <Label circle={rim} x={-424.0 / scale} y={-430.0 / scale} radius={0.125}/>
  </Choice>
}

view Choice(circle: Size, children: view()) {
  <g
    class="choice"
    id="circle-{letter(circle)}"
    role="img"
    aria-label={full_name(circle)}
    class.known={play.game.is_known[circle]}
    class.given={play.game.puzzle.is_given[circle]}
  >
    children()
  </g>
}

// A circle's letter over its bend or its clue. It's laid out for a radius of 100, and then scaled.
view Label(circle: Size, x: F64, y: F64, radius: F64) {
  <g transform="translate({x * scale} {y * scale}) scale({radius * scale / 100.0})">
    <text class="letter" y="-34">{letter(circle)}</text>
    <text class="bend" y="46">
      if play.game.label(circle) is some(bend) {
        {signed(bend)}
      } else {
        {play.game.puzzle.clues[circle].pattern()}
      }
    </text>
  </g>
}
