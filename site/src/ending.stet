// The result of a game, and the choice of an opponent for the next.
import ./computer { Level }
import ./news
import ./outcome { Cause, Outcome }
import ./plant { Side }
import ./record
import ./session

pub table headline(winner: Side?) -> Str {
  some(:you)      => "You win!"
  some(:computer) => "The computer wins"
  none            => "It's a draw"
}

pub fn reason(ending: Outcome) -> Text {
  match (ending.cause, ending.winner) {
    (:bloom, _) => {
      flowers = outcome.flowers(session.board)
      "{news.names(flowers.map(plant => plant.pot))} bloomed in round {session.round}, with {flowers[0].sugar} sugar."
    }
    (:no_pots_left, some(:you)) => "All three of the computer's pots are on the floor."
    (:no_pots_left, some(:computer)) => "All three of your pots are on the floor."
    (:no_pots_left, none) => "Every pot is on the floor. Fetch the broom."
  }
}

table manner(level: Level) -> Str {
  :hasty => "Thinks only of this sun"
  :wary  => "Looks one sun ahead"
  :wily  => "Looks two suns ahead"
}

pub view Opponents(on.start) {
  fn start(level: Level) {
    on.start()
    session.start(level)
  }

  <div class="opponents">
    for level in Level.all {
      score = record.against(level)
      <button class="plain raised" aria-label="Play {level.label}" on.click={start(level)}>
        <b>{level.label}</b>
        <small>
          if score.played > 0 { "You've won {score.won} of {score.played}" }
        </small>
        <span>{manner(level)}</span>
      </button>
    }
  </div>
}
