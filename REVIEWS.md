# Reviews

## 2027-01-08, at 5958b1e

One small bug was found. No wrong verdict, hint or solve was seen, and no panic.

### The bug: the shelf holds one solution twice

- **Input.** With an empty shelf, open `?puzzle=3-16`. Pin yellow and blue at corner 1, and red and
  yellow at corner 2. Press Enter three times on yellow and five times on blue, which solves it.
  Open `?puzzle=3-25`, which has the same figures, pieces and colors, and do just the same.
- **The right answer** is "1 solution". README.md says that the shelf "has each solution once", and
  these two have the same pieces, hinges and angles.
- **What it did.** The shelf says "2 solutions", and has two identical loops of "Triangle to
  crescent". Both are saved.
- **How often.** The page deals addresses at random, and many of them open one puzzle. The first
  3,000 addresses have only 624 different puzzles of three pieces, 1,387 of four and 1,901 of five.
  4-18 and 4-41 are another such pair, as are 7-47 and 7-52.

### For the owner to decide

README.md gives the first three as they are. Each was tried.

- **Answer, and then "Try it again", loses the player's board for good.** Answer is beside Hint, and
  doesn't ask first. After a slip onto it, Undo is gone, and the button that leads back to the
  puzzle drops the board. A reload would have brought it back, but nothing says so. Should "Try it
  again" after Answer be a step of Undo?
- **A board that can't be saved is lost with no warning.** Lay 0, 0, 0 in 3-0, fill the browser's
  storage, make a move and reload: the board is empty. The shelf does warn when it can't save.
- **"Do it for me" can refuse.** In 3-10, lay 3, 3, 0, pin red and yellow, and press it. Nothing
  moves, and it asks for that hinge to come out. The ticket has no such case.
- **Turning a phone parts the pieces.** The outline takes along only those that count as in it. In
  3-0, lay 0, 0, 0, turn blue a step so that it sticks out, and make the window tall. Red and yellow
  go with the outline, and blue is left where the outline was.

A loose piece that lies on a pinned one does hide its ring, but the owner has chosen to keep that.

### What was tried

- **The rules,** on about 1,000 random puzzles of three to seven pieces, against the tests' slow
  list of every answer: 12,000 fits with random hinges, and 10,000 hints. Each of the 4,300 fits
  that got "Nearly" was mended and pinned to a solve.
- **Random play** in Chromium, for 2,600 steps of clicks, drags, keys and hints. The board was
  compared after Undo, a reload, Back, and turning the window there and back.
- **"Do it for me"** in 40 puzzles, with a double click and a double tap, and in windows from 320 to
  1280 pixels wide. The focus went to the first ring, and the mat kept its size.
- **Classic by keyboard.** Each piece can reach every place that it has in an answer.
- **Odd addresses, full storage, and keys while How to play is open.** A shelf of 1,000 solutions
  loaded in 0.4 seconds. One whose saved text was cut short by hand showed as empty.
- **Dealing** 120 puzzles of seven pieces, of which the slowest took 0.9 seconds.

No real phone was tried, and no browser but Chromium.

## 2027-01-08, at d58c611

This review looked where the one above didn't, and found one more bug, on touch screens. The shelf's
bug above is still open.

### The bug: one tap turns a piece and also takes out or pins a hinge

- **Input.** On a touch screen of 390 by 800, open `?puzzle=3-34`. Tap the ring at corner 6, which
  pins red and blue. Tap the middle of blue, and then "Turn blue right" twice. Blue is now one step
  from home, and its hinge has no ring. Tap blue about 10 pixels from that hinge.
- **The right answer.** Blue turns home, and it's still "1 of 2 hinges". The tap was on a piece, and
  README.md says that only pinning and unpinning change the hinges. A mouse click there does this.
- **What it did.** Blue turns home and the hinge comes out, so it's "0 of 2 hinges". The sentence
  doesn't mention it, and the hinge is still gone after a reload.
- **It happens in an ordinary solve.** In 3-34, pin red and yellow at corner 1, and yellow and blue
  at corner 4. Lay red as the fish's head, turn yellow one step, and tap it near its hinge with red.
  Yellow swings into the fish and the chain comes apart, at "1 of 2 hinges". With a mouse it's
  "2 of 2".
- **It can also pin.** Leave out the first tap of the input, on the ring. The last tap then pins a
  hinge that the player never asked for. The first Undo takes out the hinge, and leaves the turn.
- **How near.** In the first input, a tap 15 pixels from the hinge did it, and one 21 pixels away
  didn't.

### For the owner to decide

- **Is one pin through three pieces one solution?** In 3-51, at corner 4, pin red and yellow, and
  red and blue. Turn yellow twice and blue four times, which solves it. Start over, and at that
  corner pin red and yellow, and yellow and blue. Turn yellow twice and blue twice. The shelf says
  "2 solutions", though the pin and the pieces' places are the same, and only blue's path in the
  loop differs. Of the first 100 addresses of five pieces, 23 have such a pair.
- **Pressing "Classic" while it's open clears Undo and the hints.** The board stays. README.md says
  that only of a reload or a visit to another puzzle.
- **In a narrow window, "Back to pinning" takes the place of "Do it for me".** A quick double tap is
  harmless, but a second tap 0.4 seconds later sends every piece home. It can be undone.

### What was tried

All of the play was on the released site, in Chromium.

- **Fitting by dragging,** with a mouse and by touch, in Classic and in ten puzzles of three to
  seven pieces. Hints then led to a solve in all but 4-888598, where blue had been turned to lie
  just under green, so the script couldn't pick it up.
- **Taps** on the smallest pieces in a window 360 pixels wide, and on Undo as the buttons change.
- **The loops** of 654 answers to 300 puzzles, at 200 moments each. Pinned corners stayed together,
  each loop rested exactly on both figures, and none left the mat's view.
- **Dealing** 5,500 addresses from 700,000 up, as far as the last of each size. None panicked or
  had the wrong number of pieces.
- **Keeping work:** two tabs that solve different puzzles, storage that's blocked outright, 302
  steps of Undo, and opening a puzzle from the shelf.
- **Interruptions:** How to play or a resize during a drag, Enter and Space held on Hint, a shortcut
  while the menu is open, and shortcuts after the focused button is disabled.

Touch was Chromium's emulation. No real phone was tried, and no other browser.
