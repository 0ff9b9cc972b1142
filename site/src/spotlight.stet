// The tag that you're attending to, whose plant the window picks out. When you come back from
// another window or a dialog, a tag can be told again of the focus and the mouse that it had.
// Neither is a new choice.
import ./plant { Pot }

// Where in the browser's window a pointer crossed the edge of a tag.
pub data Crossing { pot: Pot, x: F64, y: F64 }

var pointed: Pot? = none

// Where the mouse went out of a tag, if a later choice had already ended its pointing.
var idle_exit: Crossing? = none

// By a tap or by the keyboard. It only shows while its tag has the focus.
var reached: Pot? = none
var has_focus = false

// The tag that the focus would come back to. Only Tab can choose it again by its focus.
var last_focused: Pot? = none
var is_tabbing = false

pub live chosen: Pot? = if @pointed is none and @has_focus { @reached } else { @pointed }

// A mouse that comes in just where it went out hasn't moved.
pub fn point_at(entry: Crossing) {
  if entry != @idle_exit { @pointed = entry.pot }
}

pub fn point_away(exit: Crossing) {
  @idle_exit = if @pointed is none { exit } else { none }
  @pointed = none
}

// A press comes before the focus that it brings. A tap lasts, but a click ends with its pointing.
pub fn press(pot: Pot, is_mouse: Bool) {
  @last_focused = pot
  @is_tabbing = false
  @pointed = if is_mouse { pot } else { none }
  @reached = if is_mouse { none } else { pot }
}

pub fn press_elsewhere() { @reached = none }

pub fn press_key(is_tab: Bool) {
  @is_tabbing = is_tab
  if is_tab { @reached = none }
}

pub fn focus(pot: Pot) {
  @has_focus = true
  if @is_tabbing or pot != @last_focused { press(pot, is_mouse: false) }
}

pub fn blur() { @has_focus = false }

pub fn clear() {
  @pointed = none
  @reached = none
}
