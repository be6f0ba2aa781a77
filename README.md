# Swing It into Shape

This page is a puzzle about hinged dissections. Cut pieces fill one figure, such as a heart, beside
the outline of another, such as a fish. You pin the pieces into one chain, and swing it from the
first figure into the second. Each solution then loops as a little animation on your shelf.

It's written in Stet, whose pages are experimental, and it has only been tried in Chromium.

## Solve a first puzzle

You need Stet, and node 22.15 or later. Start the page from this folder:

    stet run --watch

1. Open <http://127.0.0.1:8080/?puzzle=3-34>. You'll see a heart in three pieces, and an empty fish.
   Each ring on the heart is a place where a hinge could go.
2. Click the highest ring, which pins red to yellow. The page says "1 of 2 hinges".
3. Click the ring at the blue piece's left corner, which pins yellow to blue. The sentence under the
   mat begins "That's one chain."
4. Click the blue piece, and when it has come to rest, click it again. Each click swings it a
   quarter turn round its pin.
5. Click the yellow piece twice in the same way. The chain flies into the outline, and the page says
   "Solved! The heart swings into the fish."

Press "Next puzzle" for another, or `?` for the instructions and the keys. If you can't see where
the hinges go, press Hint, or lay the loose pieces in the outline first and pin them there.

## What's proved, and what's only tested

`stet prove` proves the claims in the code for every input. `stet test` tries examples, some of them
in Chromium. The proofs are about where the pieces lie between moves. Every corner is then at
whole-number coordinates, so no rule depends on rounding, and a piece is at a whole number of
quarter turns, or of sixths on the triangular grid. The proofs and the hints know no other angles.

Many of the rules rely on four things that are only tested:

- The page uses the proved rules, and its controls, drawings and wording are right.
- The right pieces count as in the outline, and as sharing a corner.
- Each piece and figure has its corners in clockwise order, however it's turned, and never crosses
  itself.
- Nothing overflows, panics or runs for ever.

### The rules that must always hold

An *answer* is a whole chain that closes into both figures. There's a *fit* when every piece counts
as in the outline and the chain isn't whole. [The rules of play](#the-rules-of-play) explain
matches, verdicts and hints.

1. **An address always opens the same puzzle,** with the same figures and pieces. This is only
   tested, against a record of every family of figures, Classic, and 482 addresses of each size. An
   edit that changed only other addresses would be missed, so heed [the warning](#the-code).
2. **A chain has one hinge fewer than it has pieces.** It's proved that a chain counts as whole
   exactly then, that it's then connected, and that every puzzle and answer is whole.
3. **A hinge needs a corner of both its pieces.** It's proved that the first figure offers one just
   where two pieces that are in it share a corner, and the outline just at each match. A hinge goes
   in unless its pieces are already linked or don't share that corner. It's only tested that a piece
   is back in the first figure after a full turn.
4. **Pinned corners never separate, and no piece is mirrored or stretched.** This is proved of every
   board and answer. During a drag or a loop, it's only tested.
5. **An answer fills both outlines, and any hinges that do so are accepted.** It's proved that no
   puzzle or answer has a gap, an overlap or an overhang, however thin. Any whole chain is accepted
   once its angles let it fill the second outline, and that answer has the player's own chain and
   angles, and the puzzle's figures. It's only tested that the controls can reach those angles.
6. **A move changes only what it should.** It's proved that no move changes a piece's shape. Pinning
   or unpinning leaves the other hinges, and at a match it moves no piece. No other move changes a
   hinge. Undo, Start over and Answer replace the board, and are only tested.
7. **The verdict on a fit is true.** It's proved that there's a verdict exactly when there's a fit.
   "Can be hinged" is always said if the pieces fill the outline exactly and the matches link them.
   It means that once every match is pinned or refused, whichever were chosen, the chain is an
   answer with that fit and the player's hinges. "Nearly" means that there's an answer in which just
   the named pieces lie differently. It's only tested that this answer has the same cut lines, that
   no fewer pieces would do, and that "can't be hinged" is true. It's also only tested that pieces
   which all count as in the outline fill it exactly, and that the rings stay as they're pinned.
8. **"Do it for me" does just what the verdict says.** It's proved that it acts only on "Nearly",
   moves no piece that wasn't named, changes no hinge, and asks to take out only a hinge of the
   player's. Every press checks, by a proved check, that the new fit has the same cut lines and can
   be hinged. It's only tested that it always finds a way that passes, and that it asks for a hinge
   only when it must, and for as few as will do.
9. **A hint is true, and respects hinges that work.** It's proved that it says whether the hinges
   can work exactly when there's a hinge, and that they can only if it has an answer with them all.
   It says to take one out only when it says that they can't, and never says that of hinges that fit
   the answer it's showing. It's only tested that it finds any other answer that has them.
10. **Doing what hints say leads to a solve.** It's proved that a hinge to pin joins two pieces that
    aren't yet joined, and is in an answer with all the player's others. A hint says to swing only
    when the hinges are an answer's. It follows a fit exactly when that can be hinged, and then
    shows no new place and names a match. It's only tested that hints get there from any hinges,
    that the controls can do as they say, that a hint about a fit moves no piece, and that Answer
    follows the fit too.
11. **Places stay where hints have shown them.** It's proved that, except to suit a fit, none moves
    while the hinges fit the answer that's being shown. A hint says that places have moved exactly
    when it finds that a shown one has changed. It's only tested that it finds this rightly, that as
    few move as can, and that a shown place isn't hidden again.
12. **The shelf has each solution once, and loses none that differs.** It's proved that two count as
    one exactly when their figures, pieces and hinges differ only in where each figure is drawn, and
    they close at the same angles. The shelf's list never has two such, and leaves out a sound one
    only for a newer that's the same. It's only tested that saving one removes no others, and that a
    sound one is restored at all.
13. **No unfinished board that's kept is lost.** It's proved that a restored board has the puzzle's
    pieces and the saved hinges and traces. Its pieces are where they were saved, if that keeps its
    pins together. It's only tested that each move is saved correctly, and that an undamaged board
    is restored at all.

These four must hold too, and are only tested:

14. **A tap that turns a piece never changes a hinge,** even if it brings a ring under the finger.
    The tests tap beside every shared corner of three puzzles, on an emulated touch screen.
15. **Undo brings back an unfinished board.** The tests mix moves, Answer, "Try it again" and Start
    over at random.
16. **A dragged piece goes into a hole that it exactly fills.** The tests try every piece and turn
    that suits each hole, in both figures of 15 puzzles.
17. **A puzzle's two figures differ,** even when one is turned or mirrored.

Verdicts, hints and "Do it for me" are tested against a slow list of every answer, for puzzles of
each size. The page tests solve a puzzle of each size on each grid, and find it on the shelf after a
reload. After each event, they check that the board and the hints belong to the open puzzle, and
that no closed chain has gone unnoticed. It's only tested that the search finds a puzzle. What it
finds, and what the shelf loads, pass the same proved check as a player's answer at run time.

## The rules of play

### Puzzles and moves

Puzzles have three to seven pieces. The page cuts each one when it's asked, by searching for a chain
between two of its 77 figures, and the address names it so that it can be shared. "Classic" is
Dudeney's triangle and square. With no puzzle in its address, the page opens the heart if the shelf
is empty, and otherwise a fresh puzzle of the size that was last solved.

A click on a ring pins a hinge, or takes it out. Where more than two corners meet, a menu asks which
pair. It keeps off those pieces where there's room, and its maps show the figure that the ring is
in. The first figure keeps a faint drawing of each piece that's away.

A drag swings a piece round its pin, and a click turns it a step. The red piece carries the chain.
A chain may branch, and it counts wherever it's closed, but only if it's whole.

A piece that's let go clicks to the nearest step and the nearest place on the grid, or into a nearby
corner of Classic's square. But a dragged piece that's loose, or that carries a chain, goes into a
hole that it exactly fills, in either figure, even half a cell off the grid. It may miss by as much
as for any other place, which is about half a cell. Keys and clicks take no notice of holes.

### Fitting first

Two pieces *match* at a point if both count as in the outline, each has a corner there, and those
corners meet in the first figure. Each such point has one ring, which works like any other. The
outline's rings are numbered by themselves, as in "corner 1 of the fish".

Of two pieces that overlap in the outline, only one counts, and a loose piece counts before one that
hangs from a pin. So pinning a piece that has another lying on it can hide its rings until that one
is moved. When the window turns from wide to tall, or back, the outline moves, and takes along only
the pieces that count as in it, with whatever is pinned to them.

While there's a fit, the sentence under the mat is its *verdict*, which is the first of these that
applies. A hint or a refusal replaces it until the next move.

1. **It can be hinged,** if the matches link all the pieces. The last hinge then solves the puzzle.
2. **Nearly,** if they would link with the same cut lines, once some were turned onto their own
   shape or swapped with others of that shape. It names as few as will do, whatever is pinned. A
   mirror image is another shape.
3. **The pattern can't be hinged.**

### Do it for me

This button shows while the verdict is "Nearly", even if a hint or a refusal has the sentence's
place. In a narrow window, "Back to pinning" shrinks to its icon to make room. The button turns and
swaps the named pieces, as a move like any other, and picks a way that keeps all the hinges. If
every way would pull one apart, nothing moves. It then marks one hinge that's in the way, and the
sentence asks the player to take that out.

Once it has moved pieces, the focus goes to the outline's first ring, and so a ring takes only a
fresh press of Enter, not one that's being held. For a second, a press where the button was in the
window changes nothing, by mouse or by touch, even if Undo brings the button back. The keys and the
rest of the page work at once.

### Hints and Answer

Hints show each piece's place in the outline, and then which hinge to take out or to pin. One press
gives one hint, however long it's held. If there's a hinge, a hint begins by saying whether some
answer has them all. Hints and Answer come from the first of these that there is:

1. **The player's fit, if it can be hinged.** A hint then marks a ring in the outline.
2. **An answer that has all the player's hinges.** Places that have been shown move only if no such
   answer keeps them, and then as few move as can.
3. **The answer that hints last led to,** which at first is the puzzle's own.

If a place that was shown moves, to suit a fit or the hinges, the hint says so.

### Starting over, and what's kept

On an unfinished board, Start over is one step of Undo, which brings back the board and not the
hints. On an untouched board it adds no step. After Answer, it and "Try it again" do just what it
would have done before, so Undo brings back the player's own board. After a solve, both clear Undo.

Each tab keeps its unfinished boards until it's closed, with their hinges, places and traces. They
come back after a reload or a visit to another puzzle, though Undo and the hints start afresh.
Pressing "Classic" while it's open counts as a new visit. Solving a puzzle or starting over drops
its board, and Answer doesn't. If the browser refuses to save a board, the game goes on with no
warning, and keeps no older one in its place.

The shelf lasts between visits. Two solutions are the same, whatever their addresses or the order of
pinning, if their puzzles look the same and they have the same hinges, closed in the same way.
Puzzles look the same if both figures lie the same way up, and the same pieces have the same places
and colors in the first. So the same hinges closed in another way are another solution, and so is
one pin through three pieces, if other pairs were pinned. The newer of two that are the same takes
the older's place, at the front, and a shelf that was saved with both shows only the newer. One
that's damaged is left off, and the rest stay.

### Speed

A verdict should take no noticeable time, and a hint about a second at most. These times were
measured by hand in Chromium, on puzzles of seven pieces. The slowest verdict took 0.06 seconds, in
up to 150 patterns for each of the 40 or so, out of 16,000, with the most pieces alike. "Do it for
me" took 0.13 seconds on the fit that's hardest to judge, in 7-126. The slowest hint took 0.4
seconds, on the hardest of some 45,000 puzzles.

## The code

**An address must always open the same puzzle.** It's only a seed, so don't add, remove, rename,
redraw or reorder a figure or a family, and don't change what the search tries or the random numbers
that it draws. If site/src/rules/addresses.tests fails, undo the edit, and never record a new
digest. New figures or a new search need a new kind of address.

- **site/src/rules** has the exact rules and their claims, with the longer proofs in proofs/.
  - grid, edge, polygon, room and holes are the geometry.
  - chain, links, board and dissection are the chain, where it lies, and what makes an answer.
  - figures, mesh, cutter, classic and puzzles build the puzzle for an address.
  - fit gives the verdict, mending does as it says, and hints guides the player. solver and berths
    do their searching.
  - draft and keepsake are what's saved, and sameness says when two solutions are one.
- **site/src/motion** has the floats. handling drags a piece and says where it lands, and the rest
  lay out the mat, sway the chain and film a solution.
- **site/src** has the page, which starts in app.
  - game, hand, camera, playback, collection and drafts hold the state.
  - bench lays out the mat, its rings (sockets), its sentence (advice) and "Do it for me" (nearly).
    stray_taps keeps a tap on a piece from pressing a ring.
  - chooser, shelf and help are the other views, and drawing and icon_button are shared.

Tests are in the .tests files beside the code. The page tests share their steps in playing.tests,
and the rules' tests share puzzles in samples.tests. answer_model.tests and fit_model.tests are slow
models, which stay apart from the code that they check, as the spec functions do. `stet release`
writes the site to site/dist.

The page uses Stet's look, icons, dialog, menus, toasts, tooltips, shortcuts and extra/undo. It
leaves out extra/zoomable, since a drag has to move the chain and the mat frames itself, and tabs,
since each size's button deals a new puzzle and doesn't switch between panels.
