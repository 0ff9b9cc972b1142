// Which plant is picked out by an outline. It's the one that you chose last, and haven't left.
//
//     You choose a plant by              and leave it by
//     1. pointing at its tag             pointing away
//     2. tapping its tag, or Tab         pressing anywhere else, or Tab
//     3. picking up its tile or shears   using that, or putting it back
//
// Each way outranks those below it, and a new choice ends those above it, so the latest one shows.
//
// When you come back from another browser tab or a dialog, the browser tells a tag again of the
// mouse and the focus that it had. Neither is a new choice, and most of the care here is for that.
import widgets/shortcuts
import ./aiming
import ./plant { Pot }
import ./pointer { Pointer }
import ./session

// Where in the browser's window a pointer crossed the edge of a tag.
data Crossing { pot: Pot, x: F64, y: F64 }

// A mouse is parked if it went out of a tag after a later choice had ended its pointing. A dialog
// that opens over a resting mouse does that, and brings it back in at the same place as it closes.
type Hover = idle | pointing_at(Pot) | parked(Crossing)

// The tag that had the focus last, or is about to get it. It's a choice if you came to it by a tap
// or by Tab. A click gives it the focus too, but that choice ends when you point away.
data Focus { pot: Pot, is_choice: Bool }

var hover = Hover.idle
var focus: Focus? = none

// A choice is hidden while the focus is away, as in a dialog, and shows again if that comes back.
var is_focus_on_a_tag = false

// A focus event doesn't say what brought it, nor a mousedown which pointer did. These do.
var is_tabbing = false
var last_pressed = Pointer.mouse

live chosen_tag: Pot? = match (@hover, @focus) {
  (:pointing_at(pot), _) => pot
  (_, some(focused)) if focused.is_choice and @is_focus_on_a_tag => focused.pot
  else => none
}

// One plant is picked out at a time, since two would be as hard to tell apart as ever.
pub live picked_out: Pot? = if @chosen_tag is some(pot) and session.board.has(pot) {
  pot
} else {
  aiming.aim?.pot
}

// A pot's tag, by which its plant can be chosen for as long as it stands.
pub view Tag(pot: Pot, children: view(), ...li) {
  <li
    class.picked={@picked_out == pot}
    tabindex={if session.board.has(pot) { some(0) } else { none }}
    on.pointerenter={point_at(crossing(pot, event))}
    on.pointerleave={point_away(crossing(pot, event))}
    on.pointerdown={@last_pressed = pointer.of(event)}
    on.mousedown={press(pot, event)}
    on.focus={gain_focus(pot)}
    on.blur={@is_focus_on_a_tag = false}
    ...
  >
    children()
  </li>
}

fn crossing(pot: Pot, event: PointerEvent) -> Crossing {
  Crossing { pot, x: event.client_x, y: event.client_y }
}

// A mouse that comes in just where it was parked hasn't moved.
fn point_at(entry: Crossing) {
  if @hover != :parked(entry) { @hover = :pointing_at(entry.pot) }
}

fn point_away(exit: Crossing) {
  @hover = if @hover is :pointing_at(_) { :idle } else { :parked(exit) }
}

// A tap sends a mousedown too, and a finger that scrolls doesn't. It comes before the focus, and
// even if the tag has that already.
fn press(pot: Pot, event: PointerEvent) {
  if not session.board.has(pot) { return }
  @is_tabbing = false
  if @last_pressed == :mouse { choose_by_click(pot) } else { choose_by_focus(pot) }

  // Otherwise the page would hear it too, as a press elsewhere, and end the choice at once.
  event.stop_propagation()
}

// A focus that only comes back to the same tag isn't a choice, unless Tab brought it.
fn gain_focus(pot: Pot) {
  @is_focus_on_a_tag = true
  if @is_tabbing or pot != @focus?.pot { choose_by_focus(pot) }
  @is_tabbing = false
}

fn choose_by_click(pot: Pot) {
  @hover = :pointing_at(pot)
  @focus = Focus { pot, is_choice: false }
}

fn choose_by_focus(pot: Pot) {
  end_pointing()
  @focus = Focus { pot, is_choice: true }
}

fn end_pointing() {
  if @hover is :pointing_at(_) { @hover = :idle }
}

fn end_focus_choice() {
  if edit @focus is some(focused) { focused.is_choice = false }
}

// These last three are what the rest of the page has to report. Page passes on every key, and each
// press that isn't on a standing pot's tag.
pub fn hear_key(event: KeyEvent) {
  @is_tabbing = shortcuts.keys_of(event) is some("tab" | "shift+tab")
  if @is_tabbing { end_focus_choice() }
}

pub fn hear_press_elsewhere() { end_focus_choice() }

// Reaching for a tile or the shears ends a choice by a tag, even if it's to put them back.
pub fn hear_tool_toggled() {
  end_pointing()
  end_focus_choice()
}
