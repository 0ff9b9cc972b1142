// Says what's happening, and what to do next.
import icons { Icon }
import ./aiming
import ./ending
import ./forecast { Line }
import ./game { Stage }
import ./news
import ./outcome { flower_price }
import ./plant { Side }
import ./recap
import ./session

table heading(stage: Stage) -> Str {
  :turn(:you)           => "Your turn: pick a tile"
  :turn(:computer)      => "The computer is choosing…"
  :harvest or :sun_step => "Lit leaves store sugar"
  :over(over)           => ending.headline(over.winner)
}

live ripe = session.board.plants
  .filter(plant => outcome.is_ripe(plant, session.board))
  .map(plant => plant.pot)

pub view Prompt() {
  <div class="prompt" class.news={aiming.aim is none} role="status">
    if aiming.aim is some(move) {
      // A forecast of a bloom needs the heading's room.
      if aiming.prospect.bloom() is none {
        <h2>
          <span class="with-mouse">"Point in the window, and click"</span>
          <span class="with-finger">
            "Tap a spot, then press {if move.is_cut() { "Cut" } else { "Grow" }}"
          </span>
        </h2>
      }
      for i, line in forecast.of_move(session.current.game, move, aiming.prospect) key i {
        <ForecastLine line={line}/>
      }
    } else if session.stage is :over(over) {
      <h2 class="result">{heading(session.stage)}</h2>
      <p>{ending.reason(over)}</p>
    } else {
      <h2>
        {if session.may_pass { "No tile fits: prune or pass" } else { heading(session.stage) }}
      </h2>
      for i, line in recap.lines key i { <p>{line}</p> }
      if not @ripe.is_empty() and session.is_your_turn {
        <p class="ripe">"{news.names(@ripe)} can bloom in this light!"</p>
        if @ripe.size > 1 and forecast.of_bloom(aiming.prospect) is some(line) {
          <ForecastLine line={line}/>
        }
      } else if recap.lines.is_empty() {
        <p>
          "Each sunlit leaf stores one sugar a round. The first plant to store {flower_price} "
          "blooms and wins. The orange pots are yours."
        </p>
      }
    }
  </div>
}

view ForecastLine(line: Line) {
  match line {
    :figure(label, words) => <p><b>{label}</b>{words}</p>
    :peril(words) => <p class="peril">{words}</p>
    :bloom(words, is_your_win) => <p class="bloom" class.won={is_your_win}>{words}</p>
    :leggy(words) => <p class="leggy">{words}</p>
  }
}

// The round, a dot for each of its turns in its player's color, and who still has their cut.
pub view RoundLine() {
  <div class="round">
    <b>"Round {session.round} · {session.board.sun.label}"</b>
    <span>"{session.board.sun.next().label} is next"</span>
    <div class="turns" aria-hidden="true">
      for turn, side in session.turn_order key turn {
        <i class="side-{side.name}" class.taken={turn < session.turns_taken}></i>
      }
    </div>
    <Cuts/>
  </div>
}

view Cuts() {
  <ul class="cuts">
    for side in Side.all {
      <li class="side-{side.name}" class.spent={not session.has_cut(side)}>
        <Icon name={if session.has_cut(side) { icons.scissors } else { icons.ban }}/>
        if side == :you { " Your cut: " } else { " Computer's cut: " }
        if session.has_cut(side) { "unspent" } else { "spent" }
      </li>
    }
  </ul>
}
