// The keyboard shortcuts. Those for the tiles and the shears have a column for each plant.
import widgets/shortcuts { Command }
import ./aiming
import ./help
import ./plant { Pot }
import ./session
import ./tiles { Kind }

pub type Shortcut = tile(Pot, Kind) | shears(Pot) | step(Int) | commit | pass | peek | cancel | help

// As a constant, this would block app.stet's claims, since the prover can't check a shortcut's
// spelling.
pub live commands: List<Command<Shortcut>> = [
  Command { id: :tile(:pip, :stem), label: "Pip's stem", keys: "1" },
  Command { id: :tile(:dot, :stem), label: "Dot's stem", keys: "2" },
  Command { id: :tile(:bea, :stem), label: "Bea's stem", keys: "3" },
  Command { id: :tile(:pip, :leaf), label: "Pip's leaf", keys: "q" },
  Command { id: :tile(:dot, :leaf), label: "Dot's leaf", keys: "w" },
  Command { id: :tile(:bea, :leaf), label: "Bea's leaf", keys: "e" },
  Command { id: :shears(:pip), label: "Pip's shears", keys: "z" },
  Command { id: :shears(:dot), label: "Dot's shears", keys: "x" },
  Command { id: :shears(:bea), label: "Bea's shears", keys: "c" },
  Command { id: :step(-1), label: "Previous spot", keys: "left" },
  Command { id: :step(1), label: "Next spot", keys: "right" },
  Command { id: :commit, label: "Grow the tile, or cut", keys: "g" },
  Command { id: :pass, label: "Pass, if no tile fits", keys: "p" },
  Command { id: :peek, label: "Peek at the next sun", keys: "s" },
  Command { id: :cancel, label: "Put the tile or shears back", keys: "escape" },
  Command { id: :help, label: "Open this help", keys: "?" },
]

var listener = shortcuts.Listener()

pub fn press(event: KeyEvent) {
  shortcut = @listener.press(event, @commands) else return

  // A key that's held down counts as one press, but an arrow goes on stepping.
  if event.repeat and shortcut is not :step(_) { return }
  match shortcut {
    :tile(pot, kind) => if session.your_seat.drawn_for(pot) is some(drawn) {
      aiming.toggle(pot, :tile(drawn.tile(kind)))
    }
    :shears(pot) => aiming.toggle(pot, :shears)
    :step(by) => aiming.step(by)
    :commit => aiming.commit()
    :pass => aiming.pass()
    :peek => aiming.toggle_peek()
    :cancel => aiming.cancel()
    :help => help.open()
  }
}
