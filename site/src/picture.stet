// A solved packing in color, for use inside an <svg>.
import ./gasket { Gasket }
import ./layout { Pose }
import ./packing { rim }

// The rim's radius, in the drawing's units.
pub const scale = 480.0

// The first `kept` circles are always drawn and labeled. The rest are drawn down to `fineness`
// times smaller than the rim, and labeled down to `label_fineness`.
pub view Picture(
  gasket: Gasket,
  pose: Pose,
  fineness: F64,
  kept: Int = 0,
  label_fineness: F64 = 0.0,
) {
  live discs = layout.place(gasket.packing.equations, pose)

  for circle, disc in @discs key circle {
    if circle == rim or (circle >= kept and gasket.smallness(circle) > fineness) { continue }
    <g class="bead" class.extra={kept > 0 and circle >= kept}>
      <circle
        class="tone-{gasket.color(circle)}"
        cx={disc.x * scale}
        cy={disc.y * scale}
        r={disc.radius() * scale}
      />
      if circle < kept or gasket.smallness(circle) <= label_fineness {
        bend = gasket.packing.bends[circle]
        size = min(disc.radius() * scale * font_share(bend), 130.0)
        <text x={disc.x * scale} y={disc.y * scale + size / 3.0} font-size={size}>"{bend}"</text>
      }
    </g>
  }
}

// The size of type, as a share of the radius, at which a bend fits in its circle.
table font_share(bend: Int) -> F64 {
  0..=99    => 1.05
  100..=999 => 0.9
  else      => 0.72
}
