# Reviews

Each tells of the game as it was then. The bugs and questions in the first two have since been dealt with,
and README.md says what holds today.

## 2027-01-08, at 63c0ae1

One bug was found, in how a game is kept. None was found in the rules, the light or the previews.

### Bug: Back brings up an older copy of the tab's game, which can then replace the real one

**Input,** in Chromium 156, on the release build, all in one tab:

1. Open the game at `/`, and leave it in round 1.
2. Go to another page of the same site, such as `/licenses.txt`, and then open `/` again by its address.
3. Press 1 and G, wait for your turn, and press 2 and G. On your turn in round 2, press Z and G, which
   prunes Pip. The page reads "Round 2 · Morning" and "Your cut: spent".
4. Press Back twice.
5. Press 3 and G, which grows Bea.
6. Press Forward twice, and reload.

**Right answer:** step 4 shows the game as it stands, in round 2 with the cut spent, and no move is ever
lost. README.md says that a game belongs to its tab, outlasts a reload, and is lost when the tab is
closed, and that "a spent cut stays spent until a new game".

**What it did:** step 4 shows "Round 1 · Dawn" and "Your cut: unspent", with six seedlings and no warning.
Step 5 is accepted. In step 6, Forward shows round 2 again, but the reload drops to round 1 with the cut
unspent. The later game is gone for good.

- It's the same if step 2 goes straight to `/index.html`, with one Back and one Forward.
- If step 2 goes by another site, Back still shows the old round and gives the cut back. There, Forward and
  a reload did recover the later game.
- One game can be counted twice. I left by another site with Pip on 39 sugar and the round's last turn
  to play, came back by the address, and won. Back twice offered that turn again, and winning it took the
  record against Hasty from 1 of 1 to 2 of 2.

### For the owner to decide

- **A second tap on Grow can clear the result.** When a tile topples your last pot, an opponent's button
  takes Grow's place at once. At 390 by 844, a second tap about 0.4 s later started a game against Wary, so
  the fall and the result were barely seen. One about 0.2 s later did nothing. The game is over by then.

### What was tried

- Sixty whole games in Chromium against all three opponents, by mouse and by touch, at 320, 390, 600 and
  1366 wide, with 44 cuts and 9 passes of mine. A separate model of README.md's rules checked about 7,500
  views at rest, in previews and in peeks: the sparkles, droops, tags' sugar and light, sugar changes,
  and warnings of falls and blooms. It also checked every harvest, draw, sun's step, computer's move and
  result. All agreed, no forecast was cut off, and nothing panicked.
- The painted pixels of about 1,800 leaves on crowded sills, under all five suns. Each level leaf had
  at least 73 sunlit pixels, and no drooping leaf had more than one.
- The leaves that droop in the ticket's six cases, and picking out a plant by a tap.
- Reloads before and after a harvest and after the end, unreadable saves, a new game while the computer
  thinks, and both last pots falling at once.
- Keys with a dialog open, with Ctrl, Alt or Meta, in capitals, and after the focused button has gone.
  Double clicks on Grow and New game at nine screen sizes.
- Wily on a packed sill of 90 leaves, which never held the page up for more than 0.3 s.

Not tried: other browsers, a real phone or pen, a screen reader, and the sounds.

## 2027-01-08, at e307f9c

This second review looked where the first didn't. It found two small bugs, both in which plant is outlined.
Neither changes play. The code is as it was, so the Back bug above is still open.

All of this was in Chromium 156, on the release build.

### Bug: a tap on a tag can fail to outline its plant

**Input,** in a new game, on a touch screen with a keyboard:

1. Tap Vera's tag, which outlines Vera.
2. Press 1, which picks up Pip's stem and outlines Pip.
3. Tap Vera's tag again.

**Right answer:** Vera is outlined. README.md says that a tap on a tag outlines its plant, that the outlined
plant is "the one you chose last", and that it stays so until you tap elsewhere or pick something up.

**What it did:** Pip stays outlined, and a further tap doesn't help. After Esc, a tap on Vera's tag leaves
nothing outlined. A tap also fails if you've just clicked that tag with a mouse and pointed away. By touch
alone, it worked in each order that I tried.

### Bug: coming back to the game outlines a plant that you've left

**Input,** in a new game, with a mouse:

1. Click Vera's tag, and point at the title. The outline goes.
2. Switch to another browser tab, and come back.

**Right answer:** nothing is outlined, as you left it. If you pressed 1 before step 2, Pip is, since
README.md says that it's "the one you chose last".

**What it did:** Vera is outlined, and stays so when the mouse moves over the news. With Pip's stem in your
hand, the outline moves from Pip to Vera.

### For the owner to decide

- **A double click on Pass can pass two turns.** Leave each player one plant, in an even round, with no room
  for your tiles. The computer grows, you pass, and it misses its turn at once, so Pass is still there for
  the second click. That ends the round, and with it your last chance to prune before the sun moves. The
  news shows one "You passed." A double tap, or holding P, does the same.
- **Holding a key makes its preview flicker.** Hold S to peek, and the peek goes on and off with each repeat
  of the key, so it may be either when you let go. Holding 1 does that to the tile.
- **Large text on a phone is cut off, and can't be scrolled to.** At 260 wide, which is a 390 phone zoomed to
  150%, the edge cuts through "Computer's cut: unspent", the turn dots and, when Pass shows, **Next sun**. A
  24 px default font at 360 wide does much the same. README.md's tests only go down to 320 wide.

### What was tried

- A pen: hovering, aiming, Grow and the tags. Aiming at 25 spots of a tile and the shears by pen, by mouse
  at 3840 wide, and by finger with the page scrolled, rotated and pinched. Each picked the right spot.
- Ways to grow a tile by accident: 36 narrow and broad taps just outside the window, a tap or click that
  dismisses a dialog over it, and the right and middle buttons. None grew one.
- Twelve screen sizes from 280 to 3840 wide, with phones on their sides, and default fonts of 20 and 24 px.
  Dark mode, forced colors and reduced motion. Forced colors hide whose turn each dot is, and the sugar bars.
- The record, with two tabs winning at once, a frozen tab, and one brought back by Back. Every win counted.
  An unreadable record starts again from nothing, and its old text is kept aside.
- Storage that's full or blocked. The game plays on, and says that it couldn't save. At 390 by 844 that
  notice covers Grow until it's dismissed, once.
- A round that ends in a hidden tab, and a tag whose pot falls while it has the focus.
- Saves edited by hand so that the player whose turn it is has no usable tiles. The game sticks, and on the
  computer's turn says "Something went wrong." I found no way for play to write such a save.
- That tones start for a tile, a cut, a harvest, a fall and a bloom, and none while muted. Mute outlasts a
  reload, and reaches other tabs. After a reload, the game is silent until your first tile or cut.

Not tried: other browsers, a real phone or pen, a screen reader, and listening to the sounds.
