// The equations that are listed, and the one of them whose circles are colored in the drawing.
import ./hinting
import ./packing { Equation }
import ./pins
import ./play

var pointed_at: Equation? = none

pub live listed =
  hinting.step?.reason.equations() else (play.game.open_equations(play.selected) + pins.elsewhere)

pub live traced = @listed.first_where(it => it == @pointed_at) else @listed.first()

pub fn point_at(equation: Equation) { @pointed_at = equation }

pub fn clear() { @pointed_at = none }
