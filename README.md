# Leggy on the Windowsill

A tile game of rival sunflower seedlings, played against the computer on a page of HTML and SVG.
Shade your rival and it starves, but it also draws the long, flimsy stems that it needs to overtake you.

It's written in Stet, whose pages are experimental. It has only been tried in Chromium.

    stet run --watch    # serves the page, and prints its address
    stet test           # runs the tests, some of which need Chromium
    stet prove          # proves the claims
    stet release        # writes the site to site/dist

## How to play

The orange pots are yours. Pick a tile, point in the window to preview its shadow and strain, and
click to grow it. On a touch screen, tap to aim and then press **Grow**. **Next sun** shows next
round's light. The **?** button has the rules and the keys, and **New game** offers three opponents.

A game outlasts a reload, but belongs to its tab. Your record against each opponent is kept in the
browser, and doesn't count games that you abandon.

## What the preview promises

- **Sugar this round** lists every plant whose harvest the tile changes, including one that it topples.
- If harvesting the previewed sill would bring a bloom, the preview names the plants that would bloom,
  and says whether you would win, lose or draw. That comes before any warning about the next sun.
- **On a round's fourth turn,** the bloom or fall that it tells of is just what happens when you grow
  the tile. If that's a bloom, nothing warns of the next sun or the next draw, standing pots have no
  "next" strain, and **Next sun** stays on this round and says why. The ring still marks the next sun.
- **On an earlier turn,** a bloom is told "as things stand", even if the other turns will be missed.
  A warning of a fall at the next sun stays, and it and the peek then add "if nobody blooms first".
  The peek adds that on the fourth turn too, until you pick a tile. With no bloom in sight, a warning
  has no such condition.
- A tile that topples your last pot ends the game before the harvest, so its preview tells of no
  bloom and no later fall.
- No pot falls to the sun's step, or to your tile, without a warning. The words are about the plant
  that you're growing, and the tags and pots warn for all six. The computer's tiles aren't previewed,
  and can topple its own pots at once.
- Once a game is over, or sure to be, no standing pot or its tag warns or trembles.

## The rules

1. **Grow.** Each round, the players take turns to grow two of their three plants, and they swap who
   goes first. A stem tile goes on the stalk's tip, and a leaf tile on any of its joints. A stem can
   slip behind a leaf, but a leaf needs an empty square. You must grow if you can, even into a fall,
   and you miss a turn if nothing fits.
2. **Store sugar.** A leaf stores one sugar exactly when the drawn sunlight touches it, even partly.
   Only leaves throw shadows.
3. **Bloom.** The first plant with 40 sugar wins. If several get there at once, the one with most
   wins, and a tie between the players is a draw.
4. **Draw.** Each plant draws a new stem tile and leaf tile. They're short and sturdy if more than
   half of its leaves were lit, and otherwise long and spindly. The computer draws by the same rule,
   and never sees your hand.
5. **The sun steps** right through five positions, and then starts again. The next is always shown.
6. **Strain.** Each piece pulls on its pot by the number of columns that it's off to one side, and
   each length of spindly stem also pulls toward the sun, by up to 2. As soon as the total passes 24
   either way, the pot falls for good. A player with no pots left loses, and if both lose their last
   at once, it's a draw.

The brief left the numbers, the tiles and the order of play open. In 200 games of the middle opponent
against itself, a game lasted about nine rounds and about one pot fell.

## What's proved

These hold for every call that returns. It isn't proved that nothing panics, or that a game ends.

- A harvest gives each plant one sugar for each of its leaves whose midrib has a point outside all
  the shadows, and no more. Those shadows are the parallelograms that the page is given to draw.
  Listing the leaves, and turning the shadows into SVG, are only tested.
- No standing pot is ever over the strain limit. A tile or a step of the sun topples just the pots
  that it puts over the limit, and a tile changes no plant but its own. The warnings of a fall, now
  or at a next sun that can come, follow the same rule. Adding up the strain is only tested.
- On a round's fourth turn, the ending that's worked out for the preview is what growing the tile
  brings: the same flowers and winner, an end before the harvest, or else the sun's step. On an
  earlier turn, a bloom is never taken as certain.
- Once a round's tiles are grown, the warnings of the next sun are off exactly if it won't come, and
  each pot that its step topples was rated as doomed. After the end, every standing pot is rated as
  steady. Putting these ratings and endings into words, tags, pots and the peek is only tested.
- The draw after each round gives every standing plant tiles, whoever owns it. They're sturdy exactly
  when over half of its leaves were lit. Every sturdy tile has a shorter stem than every spindly one.
- The sill in a preview of this round is the sill that growing the tile makes.
- The computer's seat, which is what it chooses from, is the same whatever you hold. Its choice is
  always legal. That the page hands it that seat is only tested.
- A move is accepted exactly when it's that player's turn, they hold the tile and the sill allows it.
  A refused move changes nothing. Whose turn it is, and where a tile fits, are only tested.
- The game goes on exactly while both players have a pot and no plant has 40 sugar. A plant with 40,
  and more than any rival, wins. A player who still has a pot can lose in no other way.

## What's only tested

No claim covers what's drawn. One test reads the leaves and the shadows' outline back from the SVG,
under each of the five suns, and checks the sparkles and tags against its own geometry. Another checks
that a leaf's blade is too slim to catch light that would miss its midrib. The shadows swing for a
moment when the sun moves, and the harvest waits longer than that takes.

Another reads what the page foretells of a round's last tile, grows it, and compares what bloomed and
fell. The preview's sugar is checked against the harvest for every legal move in four games.

Page tests also cover the next sun's marker, previews and peeks, the mouse, touch and keys, falls,
endings, reloads, four screen sizes, a whole game and random clicking. Others check that the easiest
opponent beats random play, and that the hardest beats the easiest. No test judges the animations,
and nobody has listened to the sounds.

## The code

It's all in site/src, with each file's tests and styles beside it.

| Part | Files |
|-|-|
| The rules | grid, sun, light, tiles, plant, sill, hand, outcome, game |
| Plain functions on top of them | computer, preview, prospect, spots, strain, news, outlines |
| The page's state | session, aiming, record, keyboard, sound |
| The window, in SVG | scene, sky, foliage, pottery, flower, marks |
| The HTML around it | app, tags, prompt, forecast, tray, ending, help |

It uses Stet's look, icons, dialog, tooltips and shortcuts. It leaves out toasts, since the news
should stay in view while you think about a move, and shouldn't cover the window. No other part fits.
