// The tile or the shears that you've picked up and not yet committed to.
import ./plant { Plant, Pot }
import ./preview { Preview }
import ./prospect { Prospect }
import ./session
import ./sill { Move, Tool }
import ./sound
import ./spotlight
import ./spots { Spot }
import ./strain { Strain }

const pause_after_pass = 1s

pub var aim: Move? = none
pub var is_peeking = false

pub live is_cutting = @aim is some(move) and move.is_cut()
pub live prospect = Prospect(session.current.game, @aim)

// A peek doesn't go on to a sun that will never come.
live shows_next_sun = @is_peeking and not @prospect.ends_before_sun_moves()

pub live shown = Preview(session.board, @aim, @shows_next_sun)
pub live starved = @shown.sill.starved_leaves()
pub live awaits_harvest = prospect.awaits_harvest(@shown.sill, session.stage)

pub live options: List<Spot> = match @aim {
  some(move) => spots.for_tool(session.board, move.pot, move.tool())
  none => []
}

pub fn strain_on(plant: Plant) -> Strain { @prospect.strain_on(plant, session.board.sun) }

pub fn strain_in_window(plant: Plant) -> Strain {
  if @shows_next_sun { strain_on(plant).in_peek() } else { strain_on(plant) }
}

pub fn is_holding(pot: Pot, tool: Tool) -> Bool { @aim?.pot == pot and @aim?.tool() == tool }

fn is_on_offer(pot: Pot, tool: Tool) -> Bool {
  session.is_your_turn and session.your_seat.has_tool(pot, tool)
}

pub fn may_pick_up(pot: Pot, tool: Tool) -> Bool {
  is_on_offer(pot, tool) and spots.has_any(session.board, pot, tool)
}

// Picks a tool up, or puts it back if it's held already. A key can ask for one that's on offer but
// has no spot, and that leaves you holding nothing.
pub fn toggle(pot: Pot, tool: Tool) {
  if not is_on_offer(pot, tool) { return }
  spotlight.hear_tool_toggled()
  @aim = if is_holding(pot, tool) { none } else { spots.suggested(session.board, pot, tool) }
}

pub fn toggle_peek() { @is_peeking = session.is_your_turn and not @is_peeking }

pub fn cancel() {
  @aim = none
  @is_peeking = false
}

pub fn point_at(x: F64, y: F64) {
  nearest = spots.nearest(@options, x, y)
  if nearest != @aim { @aim = nearest }
}

pub fn step(by: Int) {
  at = @options.find_where(spot => spot.move == @aim) else return
  @aim = @options[(at + by).floor_mod(@options.size)].move
}

pub fn commit() {
  move = @aim else return
  cancel()
  sound.wake()
  session.play(:you, move)
}

// If the computer misses its turn, Pass is there again at once, under a double click's second half.
pub action pass() {
  skip if running

  if not session.may_pass { return }
  cancel()
  session.pass(:you)
  await sleep(pause_after_pass)
}
