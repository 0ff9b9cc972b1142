# Leggy on the Windowsill

A tile game of rival sunflower seedlings, played against the computer on a page of HTML and SVG.
Shade your rival and it starves, but it also draws the long, flimsy stems that it needs to overtake you.

It's written in Stet, whose pages are experimental. It has only been tried in Chromium.

    stet run --watch    # serves the page, and prints its address
    stet test           # runs the tests, some of which need Chromium. --scripts adds those in test/
    stet prove          # proves the claims
    stet release        # writes the site to site/dist

## How to play

The orange pots are yours. Pick a tile, point in the window to preview its shadow and strain, and
click to grow it. With a finger or a pen, tap to aim and then press **Grow**. **Next sun** shows
next round's light. The **?** button has the rules and the keys, and **New game** offers three
opponents.

A leaf that sparkles is in the sun, and is earning sugar. **A leaf that droops is starved:** no sunlight
touches it, so it earns none.

To prune, pick up the shears beside a plant's name, and aim them as you would a tile. **Grow** then
reads **Cut**. The line under the round says whether each player still has their cut.

Point at a standing pot's tag, tap it or reach it with Tab, and its whole plant is outlined. So is the
plant whose tile or shears you're holding. One plant is outlined at a time: the one you chose last.
Coming back from another browser tab, or from the help, chooses no plant that you'd left.

| Keys | What they do |
|-|-|
| 1, 2, 3 | Pick the stem tile of Pip, Dot or Bea |
| Q, W, E | Pick its leaf tile |
| Z, X, C | Pick up the shears for it |
| ←, → | Aim |
| G | Grow, or cut |
| Esc | Put the tile or the shears back |
| P | Pass, when you may |
| S | Peek at the next sun |

A key that's held down counts as one press, however long you hold it. Only the arrows go on stepping.

For one second after you pass, **Pass** is dimmed, and neither it nor P does anything. Pruning needn't wait.

## What the preview promises

All that's said here of a tile holds for a cut too. A cut's preview marks what would come off, and
shows the light without it. The first cut offered doesn't topple the pot at once, if there's such a cut.

- Leaves droop or lift to match the light that's shown, in a peek too, and go back with it.
- **Sugar this round** lists every plant whose harvest the tile changes, including one that it topples.
- A sunny plant that the tile would shade is said to **go leggy**, unless it would topple before it
  could draw, or the game is sure to end first. A warning of the growing plant's own fall takes that
  line's place.
- If harvesting the previewed sill would bring a bloom, the preview names the plants that would bloom,
  and says whether you would win, lose or draw. That comes before any warning about the next sun.
- **On a round's fourth turn,** the bloom or fall that it tells of is just what happens when you grow
  the tile. If that's a bloom, nothing warns of the next sun or the next draw, standing pots have no
  "next" strain, and **Next sun** stays on this round and says why. The ring still marks the next sun.
- **On an earlier turn,** a bloom is told "as things stand", even if the other turns will be missed.
  A warning of a fall at the next sun stays, and it and the peek then add "if nobody blooms first".
  The peek adds that on the fourth turn too, until you pick a tile. With no bloom in sight, a warning
  has no such condition.
- A tile that topples your last pot ends the game before the harvest, so its preview tells of no
  sugar, bloom or later fall, and says that you would lose.
- A peek at a sun that would topple a player's last pot says that the game would end, and shows no
  more sugar to come.
- No pot falls to the sun's step, or to your tile, without a warning. The words are about the plant
  that you're growing, and the tags and pots warn for all six. The computer's tiles aren't previewed,
  and can topple its own pots at once. Nothing warns of a sun beyond the next, even in a peek.
- Once a game is over, or sure to end under this sun, no standing pot or its tag warns or trembles.

## The rules

1. **Grow.** Each round, the players take turns to grow two of their three plants, and they swap who
   goes first. A stem tile goes on the stalk's tip, and a leaf tile on any of its joints. A stem can
   slip behind a leaf, but a leaf needs an empty square. If a tile fits, you must grow or prune, even
   into a fall. If you can do neither, you miss the turn.
2. **Store sugar.** A leaf stores one sugar exactly when the drawn sunlight touches it, even partly.
   Only leaves throw shadows. A standing plant's leaf droops exactly when it has no sparkle, even once the
   game is over. That changes nothing in play, and a drooping leaf throws the same shadow.
3. **Bloom.** The first plant with 40 sugar wins. If several get there at once, the one with most
   wins, and a tie between the players is a draw.
4. **Draw.** Each plant draws a new stem tile and leaf tile. They're short and sturdy if more than
   half of its leaves were lit, and otherwise long and spindly. The computer draws by the same rule,
   and never sees your hand.
5. **The sun steps** right through five positions, and then starts again. The next is always shown.
6. **Strain.** Each piece pulls on its pot by the number of columns that it's off to one side, and
   each length of spindly stem also pulls toward the sun, by up to 2. As soon as the total passes 24
   either way, the pot falls for good. A player with no pots left loses, and if both lose their last
   at once, it's a draw.
7. **Prune.** Each player has one cut a game. Instead of growing, you may prune a standing plant of yours
   that hasn't grown this round, which uses the turn and both of its tiles. Any one leaf or length of stem
   but the seedling's first four pieces comes off, with all that grows from it. The plant keeps its sugar,
   its bud moves to the top of the stalk that's left, and the space is free again. Light and strain change
   at once, so a cut can topple the pot.
8. **Pass.** If no tile fits but you could prune, the game waits for you to prune or pass. A pass keeps
   your cut and your tiles, and nobody may pass at any other time.

The brief left the numbers, the tiles and the order of play open. In 200 games of the middle opponent
against itself, a game lasted about nine rounds, about one cut was made, and a pot fell for every two
games.

The owner has settled these too.

- **A game belongs to its tab.** It outlasts a reload, and is lost when the tab is closed. A spent cut
  stays spent until a new game. A game that was saved before there were cuts opens with both unspent.
- **Back and Forward show the tab's game as it stands,** with its opponent and result, even if you've
  since begun a new one. They have one limit, which is under "Back by way of another site".
- **A game counts once in your record,** by its first ending, even if you finish it in a duplicated tab too.
- **The computer keeps its cut** unless a cut is strictly best. It weighs cuts and passing as it does tiles.
- **An abandoned game isn't counted** in your record against each opponent, which the browser keeps.
- **Every threat is named.** On your turn, "can bloom in this light" names each plant that would reach
  40. If it names more than one, the next line tells just what harvesting that sill would bring: "As
  things stand, Lurch would bloom, and the computer would win." It begins that way even on the fourth
  turn, since your tile is still to come. Once you pick a tile, the preview takes the place of both.
- **Only a round's fourth turn tells a bloom as certain,** in its preview, even if the turns after an
  earlier one will be missed.
- **The news tells of either player's missed turn,** exactly when it's missed: after a turn or the
  sun's step, and never once the game is over. If you both miss turns in a row, each of you gets one
  line, in the order of the turns.
- **Those lines show in full,** and cover nothing, on a phone or a desktop. Crowded news is set closer.
  If it still doesn't fit, its box stretches, and the buttons sit lower until you pick a tile.
- **From 260 wide up, every word and button shows in full,** and covers nothing. Under 320 wide, or where
  enlarged text leaves as little room, the tags, the tiles and the buttons wrap, and you may have to scroll down.
- **The computer may topple its own pot** with no warning.
- **Pass** only shows when you may pass, and works with the shears in your hand too.
- A cut's news never says who gains or loses light by it.
- Cuttings hang for a moment before they drop, and throw no shadow. With reduced motion, they stay put
  until they vanish.
- A tapped tag's plant stays outlined until you tap elsewhere, or pick up a tile or the shears.
- Once a game is over, a tap on an opponent's button starts another, even if Grow was there a moment before.
- A drooping leaf is about three quarters as long as a level one, and its stalk arches over to meet it. At
  full size its tip could hang out in the sunlight, and a leaf that the sunlight touches has to score.
- The glow round the computer's last tile follows a drooping leaf, as the other rims do.

### Back by way of another site

Say that you leave for another site, open the game again by its address, play on, and go Back. That shows
the game as it stands, unless Chromium is still holding some other page of this site from before you left,
such as the licenses page. It then has an old copy of the tab's storage too, and Back shows the game as you
first left it, even after a reload. So this route can lose moves and give back a cut. Forward returns to the
later game for as long as Chromium keeps that page. Either way, the game counts once in your record.

The page can't tell such a copy from a duplicated tab, which has to keep a game of its own.

## What's proved

The proofs are about the code that works out the rules, the light and the previews. They all leave out
these things:

- That the page shows those answers faithfully, for the right plants and sun, is only tested.
- That the sun steps right, and then starts again, is only tested. The proofs just agree on which sun
  comes next.
- Saving a game and bringing it back isn't proved. Reloads, older saves, and the browser's Back and Forward
  buttons are tested.
- It isn't proved that the page never crashes, or that a game ends.

**Light**

- Every leaf of a standing plant throws one shadow, as wide as its square and away from the sun, and
  nothing else does. Those are the shadows that the page is given to draw.
- A leaf is lit exactly when, held level, some of its center line is outside all those shadows. A leaf
  with none higher on the sill is always lit.
- A harvest gives each plant one sugar for each of its lit leaves, and no more.
- Just the lit leaves sparkle, and every other leaf of a standing plant droops. No leaf does both.
- A drooping leaf has a patch of full shadow to hang in, in the middle of its square. That it's drawn
  inside that patch is only tested.

**Strain**

- The strain adds up as rule 6 says. No standing pot is ever over 24, a seedling starts at 0, and the
  sun never topples a plant that's all sturdy. The figures for "now" and "next" are that sum.
- A tile adds its pieces to its own plant, and changes no other. A tile, a cut or the sun's step
  topples just the pots that it puts over the limit. The warnings of a fall, now or at a next sun that
  can come, follow the same rule.
- Once a round's turns are over, every pot that the next sun will topple has a warning. Such warnings
  are off exactly if the game will end before the sun moves. After the end, no standing pot has one.

**Cuts**

- Any piece of a standing plant can be chosen, but the seedling's four. It comes off, and so does all that
  grows from it, and nothing else. No other plant changes, and nor does any standing plant's sugar.
- Every piece of a seedling is joined to its pot, stem by stem, and every tile and cut keeps a plant so.
  That the bud is then at the top of the stalk is only tested.
- A new game has both cuts. A cut needs its player's own, and spends it. No tile, pass, harvest or step of
  the sun spends one or gives one back.
- A pass is accepted exactly when it's that player's turn, and they could prune but not grow. It changes
  only whose turn it is. So whoever could cut could also grow or pass.

**Moves and turns**

- A tile fits exactly where rule 1 says, and inside the window. Its pieces go where the table of
  tiles puts them. That it faces the way you aimed it, and that its pieces are side by side, each in its
  own square, is only tested.
- The lists of moves, for a tile, the shears or a whole hand, hold every legal move and no other. A tile
  or the shears start on a legal move, which doesn't topple the pot at once unless all their spots do.
  That every legal move has a spot to aim at is only tested.
- A round has four turns, which alternate, and you go first in the odd rounds. A turn is missed exactly
  when that player can neither grow nor prune, so the game never waits for someone who can't move.
- The news is given just the players whose turns were skipped, once each and in order, and nobody once
  the game is over. None of them could grow or prune. That it asks about the right turns is only tested.
- A move is accepted exactly when it's that player's turn, and they hold the tile and it fits, or
  they have their cut and still hold tiles for the plant whose piece they've chosen. It uses up
  that plant's two tiles and no others. A refused move changes nothing.

**The draw and the computer**

- Each draw, the first included, gives each player tiles for just their own standing plants. They're
  sturdy exactly when over half of the plant's leaves were lit. Every sturdy tile has a shorter stem
  than every spindly one.
- Both players' tiles are dealt the same way. Each is picked by its own roll of a three-sided die, with
  one side for each tile that it could be. That the die is fair, and is rolled afresh for each round, is
  only tested.
- The computer goes by the sill and its own hand and cut, and never by your hand. Its every move or pass
  is legal, and is what one of the three opponents would choose. That it's the opponent you picked is
  only tested.
- By its own rating, no tile or cut beats what it does, and it only cuts if that beats every tile, or
  passing when it may pass. That the rating is a sensible one is only tested.

That the page deals and moves in just these ways rests on Stet's proofs about pages, which are experimental.

**The ending**

- The plants that bloom are just those with 40 sugar or more, where no other plant has more. Their
  owner wins, and it's a draw if both players have one.
- The game goes on exactly while both players have a pot and no plant has 40 sugar. A player who's
  the only one with a pot wins, and one who still has a pot can only lose to a bloom.

**The record**

- An ending adds one game to a score, and one win if you won, unless that score has counted the game's id.
  Then it adds nothing, and no id is ever forgotten. That a game's copies share an id, that a new game gets
  its own, and that the right opponent's score is used, is only tested.

**The preview**

- What follows holds for a cut as for a tile. A cut's preview marks just the pieces that would come off.
- A preview shows the sill that growing the tile would make. A peek shows that sill after the harvest and
  the sun's step, as if no other tile were grown.
- The plants that it lists as toppling are just those that can't stand now or, in a peek, under the
  next sun. The leaves that it darkens are just those in its shade that would be lit without the tile.
- Its sugar changes are the whole difference between harvesting the sill with the tile and without.
  The plants that it lists as going leggy are just the sunny ones that the tile leaves shaded, and able
  to stand under the next sun.
- It foretells a bloom exactly if harvesting the previewed sill would bring one, unless a last pot would
  fall first. It names the right flowers and winner.
- On a round's fourth turn, what it foretells comes true when you grow the tile: that bloom, a last pot's
  fall, or else the sun's step. On an earlier turn, it never calls a bloom certain.
- Before you pick a tile, the "As things stand" result names the flowers and the winner that a harvest now
  would bring, and is never called certain. There is one exactly if some plant would reach 40. That it's
  shown only when several would is only tested.

## What's checked as it runs

A saved game is refused, and a new one begins, if it has a pot over the limit, a piece outside the
window, two plants in a pot, or a harvest before its turns are over. The rest of it is taken on trust.

## What's only tested

No claim covers what's drawn. Tests read the leaves and the shadows' outline back from the SVG, and work
out the light by their own geometry. They do that in nine games, under all five suns: at rest, with a
tile or a cut previewed, in a peek with and without one, and at a harvest. They compare it with the
sparkles, the drooping leaves, the tags, the marks on darkened leaves and toppling plants, the words on
sugar and going leggy, and the sugar that's stored. The shadows swing for a moment when the sun moves or
a peek ends, and a test sees that the harvest waits for them. Sparkles and droops don't wait, but show
the new light at once. Two tests check that a blade, level or drooping, is too slim to catch light that
would miss a level midrib. None reads the colors that the browser paints, but three measure in Chromium
that a picked tile's striped shadow, a new game's sparkles, a cut's marks and a plant's outline show
where they should. Others measure that a race, the news, the tags and the buttons show in full, at
widths from 260 to 1366. A script measures every word and button outside the window on eight screens, at
eleven widths from 260 and default fonts of 16 to 32 px, with a mouse and with touch.

Tests also read back a drooping leaf's angle, its stalk and its rims, and see that the leaves stay level on
tiles, in the help, on cuttings, and on plants that are toppling or falling. That a droop is plain to see on
a phone was only judged by eye.

Others read what the page foretells of a round's last tile or cut, make it, and compare what bloomed and
fell, the sugar, whether there's a next round, and its light. That the page promises no sugar or leggy
draw after a last pot's fall is only tested. The computer's move is compared across three hands of
yours, in nine positions, and the rolls are counted over 8,100 deals. Every possible cut at each harvest
of six games is compared with a slow model, which follows each piece down to the soil.

Page tests also cover the next sun's marker, missed turns and "no room", the mouse, touch and keys,
the shears, passing, picking out a plant, falls, endings, reloads, four screen sizes, a whole game and
random clicking. Others check that the easiest opponent beats random play, and that the hardest beats
the easiest. No test judges the animations, and nobody has listened to the sounds. No page test can
hold a pen, so only its rule is tested.

A script presses Back and Forward in Chromium, by way of the licenses page and of another site. Page tests
bring back a page from each stage of a round, end copies of a game in random orders, compare held keys and
double clicks with single presses, and check the outlined plant after random steps. There, a switch of
browser tabs is imitated by its events.

## The code

It's all in site/src, with each file's tests and styles beside it. The scripts in test/ drive the built
site in Chromium, and need node.

| Part | Files |
|-|-|
| The rules | grid, sun, light, tiles, plant, pruning, sill, hand, outcome, game |
| Plain functions on top of them | computer, preview, prospect, spots, pointer, strain, news, outlines |
| The page's state | session, history, aiming, spotlight, record, keyboard, sound |
| The window, in SVG | scene, sky, foliage, pottery, flower, marks |
| The HTML around it | app, tags, prompt, forecast, tray, ending, help |

It uses Stet's look, icons, dialog, tooltips and shortcuts. It leaves out toasts, since the news
should stay in view while you think about a move, and shouldn't cover the window. No other part fits.
