# Leggy on the Windowsill

This is a tile game of rival sunflower seedlings, which you play against the computer in a web page.
You each have three pots on a sill, and take turns adding stems and leaves. Leaves in the sun store
sugar, and **the first plant to store 40 blooms and wins.** You also win if all your rival's pots
topple. Shading a rival starves it, but gives it the long, flimsy stems that it needs to overtake you.

## Run it

You need Stet, and node 22.15 or later. Stet's pages are experimental, and this one has only been
tried in Chromium. From this folder, run:

    stet run --watch

1. Open the address that it prints, http://127.0.0.1:8080. The page reads "Your turn: pick a tile".
2. Press **2** to pick up the stem tile of Dot, your middle plant. The window previews it.
3. Press **G** to grow it. The page reads "Dot inched up.", and the computer takes its turn.

## The rules

1. **Grow.** Each round, the players take turns to grow two of their three plants. You go first in the
   odd rounds. A stem tile goes on the stalk's tip, and a leaf tile on any of its joints, inside the
   window. A stem can slip behind a leaf, but a leaf needs an empty square. If a tile fits, you must
   grow or prune, even into a fall.
2. **Prune.** Each player has one cut a game. Instead of growing, you may prune a standing plant of
   yours that hasn't grown this round, which uses the turn and both of its tiles. Any one leaf or
   length of stem but the seedling's first four pieces comes off, with all that grows from it. The
   plant keeps its sugar, its bud moves to the top of the stalk that's left, and the space is free
   again. Light and strain change at once, so a cut can topple the pot.
3. **Pass.** If no tile fits but you could prune, the game waits for you to prune or pass. A pass keeps
   your cut and your tiles, and nobody may pass at any other time. If you can neither grow nor prune,
   you miss the turn.
4. **Store sugar.** After the round's four turns comes the harvest. A leaf stores one sugar exactly
   when the drawn sunlight touches it, even partly. Only leaves throw shadows.
5. **Bloom.** The first plant with 40 sugar wins. If several get there at once, the one with most
   wins, and a tie between the players is a draw.
6. **Draw tiles.** Each plant draws a new stem tile and leaf tile. They're short and sturdy if more
   than half of its leaves were lit, and otherwise long and spindly.
7. **The sun steps** right through five positions, and then starts again. A ring always marks the next.
8. **Strain.** Each piece pulls on its pot by the number of columns that it's off to one side, and
   each length of spindly stem also pulls toward the sun, by up to 2. As soon as the total passes 24
   either way, the pot falls for good. A player with no pots left loses, and if both lose their last
   at once, it's a draw.

The computer plays by the same rules, and never sees your hand. It weighs cuts and passing as it does
tiles, and keeps its cut unless a cut is strictly best. A game lasts about nine rounds.

## Controls

The orange pots are yours. Pick up a tile, or the shears beside a plant's name. Point in the window to
preview the move, and click to make it. With a finger or a pen, tap to aim and then press **Grow**,
which reads **Cut** for the shears. **Next sun** peeks at next round's light, and **?** has the rules
and the keys.

| Keys | What they do |
|-|-|
| 1, 2, 3 | Pick up the stem tile of Pip, Dot or Bea |
| Q, W, E | Pick up its leaf tile |
| Z, X, C | Pick up the shears for it |
| ←, → | Aim |
| G | Grow, or cut |
| Esc | Put the tile or the shears back |
| P | Pass |
| S | Peek at the next sun |

- A held key counts as one press. Only the arrows go on stepping.
- A tile or the shears start on a spot that doesn't topple the pot at once, if there is one.
- **Pass** only shows when you may pass, and works with the shears in your hand too. For one second
  after a pass it's dimmed, and neither it nor P does anything, but you can prune.
- **New game** offers three opponents. So does a finished game, where a tap on one starts another
  even if Grow was there a moment before.

## What the page shows

**Leaves.** A standing plant's leaf sparkles if it's in the sun, and otherwise it droops. Both follow
the light that's shown, in a preview, in a peek and after the game is over. Drooping changes nothing in
play, nor the leaf's shadow. A drooping leaf is about three quarters as long, so that its tip stays out
of the sun. Its stalk arches over to meet it, and every outline follows it, including the glow round
the computer's last tile. Leaves stay level in your hand, in the help, on cuttings and on a plant that's
toppling. When the light changes, the leaves show it at once, but the shadows swing for a moment, and
the harvest waits for them.

**Cuts.** The line under the round says who still has their cut. Cuttings throw no shadow, and hang for
a moment before they drop. With reduced motion, they stay put until they vanish.

**The outlined plant.** One plant at a time is outlined, and it's the one that you chose last and haven't
left. You choose a standing plant by pointing at its tag, tapping that or reaching it with Tab, or by
picking up its tile or shears. A tap lasts until you tap elsewhere or pick something up. Coming back
from another browser tab, or from the help, chooses nothing.

**The news** tells of either player's missed turn exactly when it's missed, after a turn or the sun's
step, and never once the game is over. If you both miss turns in a row, you get one line each, in the
order of the turns. The news of a cut never says who gains or loses light.

**Threats.** On your turn, until you pick something up, "can bloom in this light" names each plant that
would reach 40. If there are several, the next line tells what a harvest now would bring, and always
begins "As things stand".

**The preview** shows the light and the strain that your tile or cut would leave, and marks what a cut
would take.

- "Sugar this round" lists every plant whose harvest the move changes, including one that it topples.
- A sunny plant that the move would shade is said to "go leggy", unless it would topple before it could
  draw, or the game is sure to end first. A warning of the moved plant's own fall takes that line's place.
- If the harvest would bring a bloom, the preview names the plants and says whether you would win, lose
  or draw. That comes before any warning about the next sun.
- On a round's fourth turn, the bloom or fall that it tells of is just what happens when you move.
- On an earlier turn, a bloom is told "as things stand", even if the turns to come will be missed. The
  peek, and a warning of a fall at the next sun, then add "if nobody blooms first". So does a peek on the
  fourth turn, until you pick something up. With no bloom in sight, there's no such condition.
- A move that topples your last pot says that you would lose, and tells of no sugar, bloom or later fall.
  A peek at a sun that would topple anyone's last pot says that the game would end, and shows no more
  sugar to come.

**Warnings.** No pot falls to the sun's step, or to your move, without a warning. The words are about the
plant that you're moving, and the tags and pots warn for all six. The computer's moves aren't previewed,
so it may topple its own pot with no warning. Nothing warns of a sun beyond the next, even in a peek.
Once the game is over, or sure to end under this sun, no standing pot or its tag warns, trembles or has a
"next" strain, and **Next sun** stays on this round and says why.

**Small screens.** From 260 wide up, every word and button shows in full, and covers nothing. Crowded
news is set closer, and if it still doesn't fit, the buttons sit lower until you pick something up. Under
320 wide, or where enlarged text leaves as little room, the tags, tiles and buttons wrap, and you may
have to scroll down.

## Saved games and your record

A game belongs to its tab. It outlasts a reload, spent cuts and all, and is lost when the tab is closed.
Back and Forward show the tab's game as it stands, with its opponent and result, even if you've since
begun a new one. A game that was saved before there were cuts opens with both unspent.

A saved game is checked as it opens. A new one replaces it if it can't be read, or has a pot over the
limit, a piece outside the window, two plants in a pot, or a harvest before its turns are over. The
rest of it is taken on trust.

The browser keeps your record against each opponent, and whether the sound is muted, for all its tabs.
A game counts once, by its first ending, even if you finish it in a duplicated tab too. An abandoned
game isn't counted.

There are two limits:

- **Back by way of another site can bring up an old copy.** Say that you leave for another site, open the
  game again by its address, play on, and go Back. If Chromium is still holding some other page of this
  site from before you left, such as the licenses page, you get the game as you first left it, even
  after a reload. That can lose moves and give back a cut, since the page can't tell this copy from a
  duplicated tab. Forward returns to the later game while Chromium keeps that page, and the game still
  counts once.
- **Two tabs that were duplicated before games had ids count as two games.**

## What's proved

The proofs are about the code that works out the answers, and not about how the page shows them. It
isn't proved that the page never crashes, or that a game ends.

- **Light.** Each leaf of a standing plant throws one shadow, as wide as its square and away from the sun,
  and nothing else does. A leaf is lit exactly when, held level, some of its center line is outside those
  shadows, so the highest always is. Just the lit leaves sparkle, and each earns one sugar. The rest
  droop, and have a patch of full shadow to hang in.
- **Strain.** The strain and its figures add up as rule 8 says, and a move or the sun's step topples just
  the pots that it puts over the limit, so none stands over 24. A seedling starts at 0, and the sun never
  topples a plant that's all sturdy. The warnings follow the same rule. Once a round's turns are over,
  every pot that the sun will topple has one. They're off exactly if the game will end before the sun
  moves, and stay off after the end.
- **Moves.** A move is accepted exactly when it's that player's turn, they hold its tile or their cut, and
  rule 1 or 2 allows it. It changes only its own plant, and uses up only that plant's tiles, and a refused
  move changes nothing. A tile's pieces go where the table of tiles puts them. A cut takes just the pieces
  that rule 2 says, and the rest stay joined to the pot, with their sugar. A new game has both cuts, only
  cutting spends one, and nothing gives one back.
- **Aiming.** The lists of moves hold every legal move and no other. A tile or the shears start on one,
  which doesn't topple the pot at once unless all their spots do.
- **Turns.** A round's four turns alternate as rule 1 says. A pass is accepted, and a turn is missed,
  exactly when rule 3 says, so nobody is made to cut, and the game never waits for someone who can't
  move. A pass changes only whose turn it is. The news is given just the players whose turns were
  skipped, once each and in order, and nobody once the game is over.
- **The draw.** Each player gets tiles for just their own standing plants, as rule 6 says, and each tile is
  picked by its own roll of a three-sided die. Every sturdy tile has a shorter stem than every spindly one.
- **The computer** never goes by your hand. Its every move or pass is legal, and is what one of the three
  opponents would choose. By its own rating, no move beats what it does, and it only cuts if that beats
  every tile, or passing when it may. That the page deals and moves in just these ways rests on Stet's
  experimental proofs about pages.
- **The ending.** The game goes on exactly while both players have a pot and no plant has 40 sugar. The
  flowers and the winner are those that rules 5 and 8 give.
- **The record.** An ending adds one game to a score, and one win if you won, unless that score has
  counted the game's id. No id is ever forgotten.
- **The preview** shows the sill that the move would make, and a peek shows that sill after the harvest and
  the sun's step. It lists just the plants that would topple or go leggy, the leaves that would lose
  their light and the pieces that would come off, and the whole change in sugar. It foretells a bloom
  exactly if that sill's harvest would bring one, unless a last pot falls first, and names the right
  flowers and winner. So does "As things stand". On a fourth turn, the bloom, last pot's fall or sun's
  step that it foretells comes true, and it calls no other bloom certain.

## What's only tested

- **What you see is what scores.** Tests read the leaves and shadows back from the drawing, work out the
  light by their own geometry, and compare it with the sparkles, droops, tags, previews and harvest.
  Under all five suns, a drooping leaf is drawn wholly in the shade.
- **The page says what the rules worked out,** about the right plants, turns and sun. What it foretells of
  a round's last move is what then happens, and it promises no sugar or leggy draw after a last pot's fall.
- **The sun steps right,** and then starts again.
- **You can aim at every legal move.** A tile faces the way you aimed it, with its pieces side by side in
  squares of their own, and after a cut the bud tops the stalk.
- **The contest is fair.** The die is even, and is rolled afresh for each round. You play the opponent that
  you picked, the easiest beats random play, and the hardest beats the easiest.
- **The controls work** by mouse, touch and keys, with held keys and double clicks, and the right plant is
  outlined. A pen's rule is tested, but not a pen, and a switch of browser tabs is only imitated.
- **Your game and record are kept** through reloads, older saves, Back and Forward. A game's copies share
  an id, a new game gets its own, and the right opponent's score is used.
- **Everything shows in full,** from 260 to 1366 wide, and with default fonts of 16 to 32 px.

No test judges the colors, the animations or the sounds, or how plain a droop is on a phone.

## The code

    stet test --scripts   # runs the tests, and the scripts in test/, which need Chromium and node
    stet prove            # proves the claims
    stet release          # writes the site to site/dist

It's all in site/src, with each file's tests and styles beside it. The styles that they share are in
site/style.css.

| Part | Files |
|-|-|
| The rules | grid, sun, light, tiles, plant, pruning, sill, hand, outcome, game |
| Plain functions on top of them | computer, preview, prospect, spots, pointer, strain, outlines |
| The words for what has happened, and what would | news, forecast |
| The game in play | session, pace, saving, record, recap, debris, sound |
| What you're holding and attending to | aiming, spotlight, keyboard |
| The window, in SVG | scene, sky, foliage, pottery, flower, marks |
| The HTML around it | app, tags, prompt, tray, turn_buttons, ending, help |
| Helpers for tests | fixtures, browsing |
| Page tests that span several files | drooping, layout, pressing, shears |

Spec functions, slow models and the tests' own geometry are meant to look like the code that they check.
Keep them apart from it, or one slip would change both.

The page uses Stet's look, icons, dialog, tooltips and shortcuts. It leaves out toasts, since the news
should stay in view while you think about a move, and shouldn't cover the window. No other part fits.
