# Reviews

## 2027-01-08, at 63c0ae1

One bug was found, in how a game is kept. None was found in the rules, the light or the previews.

### Bug: Back brings up an older copy of the tab's game, which can then replace the real one

**Input,** in Chromium 156, on the release build, all in one tab:

1. Open the game at `/`, and leave it in round 1.
2. Go to another page of the same site, such as `/licenses.txt`, and then open `/` again by its address.
3. Press 1 and G, wait for your turn, and press 2 and G. On your turn in round 2, press Z and G, which
   prunes Pip. The page reads "Round 2 · Morning" and "Your cut: spent".
4. Press Back twice.
5. Press 3 and G, which grows Bea.
6. Press Forward twice, and reload.

**Right answer:** step 4 shows the game as it stands, in round 2 with the cut spent, and no move is ever
lost. README.md says that a game belongs to its tab, outlasts a reload, and is lost when the tab is
closed, and that "a spent cut stays spent until a new game".

**What it did:** step 4 shows "Round 1 · Dawn" and "Your cut: unspent", with six seedlings and no warning.
Step 5 is accepted. In step 6, Forward shows round 2 again, but the reload drops to round 1 with the cut
unspent. The later game is gone for good.

- It's the same if step 2 goes straight to `/index.html`, with one Back and one Forward.
- If step 2 goes by another site, Back still shows the old round and gives the cut back. There, Forward and
  a reload did recover the later game.
- One game can be counted twice. I left by another site with Pip on 39 sugar and the round's last turn
  to play, came back by the address, and won. Back twice offered that turn again, and winning it took the
  record against Hasty from 1 of 1 to 2 of 2.

### For the owner to decide

- **A second tap on Grow can clear the result.** When a tile topples your last pot, an opponent's button
  takes Grow's place at once. At 390 by 844, a second tap about 0.4 s later started a game against Wary, so
  the fall and the result were barely seen. One about 0.2 s later did nothing. The game is over by then.

### What was tried

- Sixty whole games in Chromium against all three opponents, by mouse and by touch, at 320, 390, 600 and
  1366 wide, with 44 cuts and 9 passes of mine. A separate model of README.md's rules checked about 7,500
  views at rest, in previews and in peeks: the sparkles, droops, tags' sugar and light, sugar changes,
  and warnings of falls and blooms. It also checked every harvest, draw, sun's step, computer's move and
  result. All agreed, no forecast was cut off, and nothing panicked.
- The painted pixels of about 1,800 leaves on crowded sills, under all five suns. Each level leaf had
  at least 73 sunlit pixels, and no drooping leaf had more than one.
- The leaves that droop in the ticket's six cases, and picking out a plant by a tap.
- Reloads before and after a harvest and after the end, unreadable saves, a new game while the computer
  thinks, and both last pots falling at once.
- Keys with a dialog open, with Ctrl, Alt or Meta, in capitals, and after the focused button has gone.
  Double clicks on Grow and New game at nine screen sizes.
- Wily on a packed sill of 90 leaves, which never held the page up for more than 0.3 s.

Not tried: other browsers, a real phone or pen, a screen reader, and the sounds.
