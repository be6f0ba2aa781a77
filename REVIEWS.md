# Reviews

## 2027-01-08, at 5958b1e

One small bug was found. No wrong verdict, hint or solve was seen, and no panic.

### The bug: the shelf holds one solution twice

- **Input.** With an empty shelf, open `?puzzle=3-16`. Pin yellow and blue at corner 1, and red and
  yellow at corner 2. Press Enter three times on yellow and five times on blue, which solves it.
  Open `?puzzle=3-25`, which has the same figures, pieces and colors, and do just the same.
- **The right answer** is "1 solution". README.md says that the shelf "has each solution once", and
  these two have the same pieces, hinges and angles.
- **What it did.** The shelf says "2 solutions", and has two identical loops of "Triangle to
  crescent". Both are saved.
- **How often.** The page deals addresses at random, and many of them open one puzzle. The first
  3,000 addresses have only 624 different puzzles of three pieces, 1,387 of four and 1,901 of five.
  4-18 and 4-41 are another such pair, as are 7-47 and 7-52.

### For the owner to decide

README.md gives the first three as they are. Each was tried.

- **Answer, and then "Try it again", loses the player's board for good.** Answer is beside Hint, and
  doesn't ask first. After a slip onto it, Undo is gone, and the button that leads back to the
  puzzle drops the board. A reload would have brought it back, but nothing says so. Should "Try it
  again" after Answer be a step of Undo?
- **A board that can't be saved is lost with no warning.** Lay 0, 0, 0 in 3-0, fill the browser's
  storage, make a move and reload: the board is empty. The shelf does warn when it can't save.
- **"Do it for me" can refuse.** In 3-10, lay 3, 3, 0, pin red and yellow, and press it. Nothing
  moves, and it asks for that hinge to come out. The ticket has no such case.
- **Turning a phone parts the pieces.** The outline takes along only those that count as in it. In
  3-0, lay 0, 0, 0, turn blue a step so that it sticks out, and make the window tall. Red and yellow
  go with the outline, and blue is left where the outline was.

A loose piece that lies on a pinned one does hide its ring, but the owner has chosen to keep that.

### What was tried

- **The rules,** on about 1,000 random puzzles of three to seven pieces, against the tests' slow
  list of every answer: 12,000 fits with random hinges, and 10,000 hints. Each of the 4,300 fits
  that got "Nearly" was mended and pinned to a solve.
- **Random play** in Chromium, for 2,600 steps of clicks, drags, keys and hints. The board was
  compared after Undo, a reload, Back, and turning the window there and back.
- **"Do it for me"** in 40 puzzles, with a double click and a double tap, and in windows from 320 to
  1280 pixels wide. The focus went to the first ring, and the mat kept its size.
- **Classic by keyboard.** Each piece can reach every place that it has in an answer.
- **Odd addresses, full storage, and keys while How to play is open.** A shelf of 1,000 solutions
  loaded in 0.4 seconds. One whose saved text was cut short by hand showed as empty.
- **Dealing** 120 puzzles of seven pieces, of which the slowest took 0.9 seconds.

No real phone was tried, and no browser but Chromium.
