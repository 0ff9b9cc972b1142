import test_tabs { css, wait }
import ./browsing { grow, open_game, prompt, saved_game, until_computer_moves, until_next_round }
import ./fixtures {
  game_at, morning_game, plant_with, played_until, self_play, with_cut_spent, with_hand,
}
import ./plant { Pot, seedling }
import ./tiles { Kind, Tile }

with test_tabs

test "the page rolls afresh for each game and each round, and for both players" {
  set_time_limit(120s)
  is_new_game = each(false, true)
  var seen = Set<(Pot, Tile)>()
  for _ in 0..8 {
    tab = open_game(morning_game(game.opening().plants, turn: 5))
    tab.set_frame_rate(2)
    if is_new_game {
      tab.click("New game")
      tab.click("Play Hasty")
    }

    wait(until_next_round)
    dealt = saved_game(tab)
    expect dealt.round == (if is_new_game { 1 } else { 3 })
    for drawn in dealt.seat(:you).hand + dealt.seat(:computer).hand {
      seen.add((drawn.pot, drawn.stem))
      seen.add((drawn.pot, drawn.leaf))
    }

    tab.close()
  }

  for pot in Pot.all {
    for kind in Kind.all {
      expect Tile.all.count(tile => tile.kind == kind and seen.has((pot, tile))) > 1
    }
  }
}

test "the computer makes the same reply whatever else you're holding" {
  replies = [0, 1, 2].map(roll => {
    luck = Luck { stems: [roll, 0, 0, 1, roll, 2], leaves: [roll, 0, roll, 1, roll, 2] }
    tab = open_game(Game(game.opening(), luck))
    grow(tab, "Dot's stem tile")
    wait(until_computer_moves)
    expect tab.count(css(".last-move")) > 0
    tab.attribute(css("#shadows path"), "d")
  })

  expect replies[0] == replies[1] and replies[1] == replies[2]
}

test "at any level and in any round, the computer's move is the same whatever you hold" {
  set_time_limit(120s)
  (chosen, from_round) = (Level.all[each(0..3)], each(2, 5, 8))
  played = self_play(Int(chosen)).first_where(position => {
    position.stage() == :turn(:computer) and position.round >= from_round
  }) else panic("the game was too short")

  held = played.seat(:you).hand
  move = computer.choose(played.seat(:computer), chosen) else panic("no move")
  for other in [held, held.map(drawn => hand.Draw { ..drawn, stem: :crane, leaf: :pair }), []] {
    tab = open_game(with_hand(played, :you, other), level: chosen)
    wait(until_computer_moves)
    expect saved_game(tab).seat(:you).hand == other
    expect saved_game(tab).sill == played.sill.after_move(move)
  }
}

// The levels often agree, so this takes a position where they don't.
test "the computer plays at the level that was chosen" {
  replies = [Level.hasty, Level.wily].map(chosen => {
    tab = open_game(played_until(7, 1), level: chosen)
    grow(tab, "Dot's stem tile")
    wait(until_computer_moves)
    tab.attribute(css("#shadows path"), "d")
  })

  expect replies[0] != replies[1]
}

// It's the computer's turn at noon, and neither Vera's knee nor its pair can save it.
fn with_vera_doomed() -> Game {
  game_at(:noon, [seedling(:pip), plant_with(:vera, :right, [:swoon, :swoon])], round: 1)
}

test "Wary and Wily each prune a plant that no tile can save" {
  tab = open_game(with_vera_doomed(), level: each(Level.wary, Level.wily))
  wait(until_computer_moves)
  expect tab.is_visible("Vera was pruned.") and tab.is_visible("Computer's cut: spent")
  wait(until_next_round)
  expect tab.is_visible("Round 2 · Afternoon") and tab.count(css(".in-sun [data-pot=vera]")) == 1
}

test "with its cut spent, the computer has to grow that plant, and loses it" {
  tab = open_game(
    with_cut_spent(with_vera_doomed(), :computer),
    level: each(Level.wary, Level.wily),
  )
  wait(until_computer_moves)
  expect saved_game(tab).seat(:computer).hand.is_empty() and not tab.is_visible("Vera was pruned.")
  wait(until_next_round)
  expect tab.is_visible("You win!") and tab.count(css("#tag-vera.fallen")) == 1
}

test "you're told when the computer passes, and it keeps its cut" {
  // Vera has reached the top of the window, and has a leaf beside every joint.
  played = game_at(:noon, [seedling(:pip), plant_with(:vera, :right, [:stub; 10])], round: 1)
  tab = open_game(with_hand(played, :computer, [
    hand.Draw { pot: :vera, stem: :knee, leaf: :pair },
  ]))
  wait(until_computer_moves)
  expect prompt(tab) == ["Lit leaves store sugar", "The computer passed."]
  expect saved_game(tab).seat(:computer).has_cut
}
