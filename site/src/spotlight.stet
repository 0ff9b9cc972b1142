// The tag that you're attending to, whose plant the window picks out.
import ./plant { Pot }

var pointed: Pot? = none

// By a tap or by the keyboard.
var reached: Pot? = none

pub live chosen: Pot? = if @pointed is none { @reached } else { @pointed }

pub fn point_at(pot: Pot) { @pointed = pot }

// A tap or a click focuses the tag. A tap lasts, but a mouse's click ends with its pointing.
pub fn point_away(pot: Pot, is_mouse: Bool) {
  @pointed = none
  if is_mouse { leave(pot) }
}

pub fn reach(pot: Pot) {
  @pointed = none
  @reached = pot
}

pub fn leave(pot: Pot) {
  if @reached == pot { @reached = none }
}

pub fn clear() {
  @pointed = none
  @reached = none
}
