# Swing It into Shape

A puzzle about hinged dissections. Cut pieces fill one figure, such as a heart, beside the outline
of another, such as a fish. Pin the pieces into one chain, and swing it from one into the other.

- **Pin.** Click a ring to hinge two corners, and click again to take the hinge out.
- **Swing.** Drag a piece round its pin, or click it to turn it a step. The red piece carries the
  chain. A tap that turns a piece never changes a hinge, even if it brings a ring under the finger.
- **Or fit first.** Lay the loose pieces in the outline, and pin them there. Only a whole chain
  counts.
- **Close.** Once the chain makes the second figure, it loops, and goes on your shelf.

Puzzles have three to seven pieces. The page cuts each one when you ask, by searching for a chain
between two of its 77 figures, and the address names it so that you can share it. "Classic" is
Dudeney's triangle and square. Press `?` for the keys.

It's written in Stet, whose pages are experimental, and has only been tried in Chromium.

    stet run --watch    # serves the page
    stet prove          # proves the claims
    stet test           # runs the tests, some of them in Chromium
    stet release        # writes the site to site/dist

## Dropping a piece

A piece that's let go clicks to the nearest place on the grid. But a loose piece that's dragged onto
a hole that it exactly fills goes in, in either figure, even if that's half a cell off the grid. It
may miss by as much as for any other place, which is about half a cell. A piece that carries a chain
goes in too. The keys, and a click that turns a piece, take no notice of holes.

## Pinning in the outline

Two pieces match at a point if both count as in the outline, each has a corner there, and those two
corners meet in the first figure. Each such point has one ring, which works like any other and moves
no piece. The outline's rings are numbered by themselves, as in "corner 1 of the fish". The first
figure keeps a faint drawing of each piece that's away.

Of two pieces that overlap in the outline, only one counts, and a loose piece counts before one that
hangs from a pin. So pinning a piece that has another lying on it can hide its rings until that one
is moved.

The outline moves when the window turns from wide to tall, or back. It takes along only the pieces
that count as in it, with whatever is pinned to them.

When all the pieces fit and the chain isn't whole, the sentence under the mat is the first of these
that applies. A hint or a refusal replaces it until the next move.

1. **It can be hinged,** if the matches link all the pieces. The last hinge then solves the puzzle.
2. **Nearly,** if they would link with the same cut lines, once some were turned onto their own
   shape or swapped with others of that shape. It names as few as will do, whatever is pinned. A
   mirror image is another shape.
3. **The pattern can't be hinged.**

The verdict should take no noticeable time. That's measured by hand: of 16,000 puzzles of seven
pieces, about 40 with the most pieces alike were tried with up to 150 patterns each, and the slowest
move took 0.06 seconds in Chromium.

The menu that asks which pair to pin keeps off those pieces where there's room, and its maps show
the figure that the ring is in.

## Do it for me

While the verdict is "Nearly", there's a button under the mat, even if a hint or a refusal has the
sentence's place. It turns and swaps just the pieces that the verdict names, so that the same
pattern can be hinged. That's a move like any other, and it pins nothing. The focus then goes to the
outline's first ring, so a ring takes only a fresh press of Enter, and not one that's being held.

It never takes out a hinge, or parts one's corners. So it picks a way that keeps them all. If every
way would pull one apart, nothing moves: it marks a hinge that's in the way, and the sentence asks
the player to take that out. It asks for as few as will do, one at a time.

For a second after the button has moved pieces, a press where it was in the window changes nothing,
by mouse or by touch. The keys and the rest of the page work at once.

In a narrow window, "Back to pinning" shows just its icon while the button is there. A press on the
fit that's hardest to judge, in 7-126, took 0.13 seconds in Chromium, measured by hand.

## Hints

Hints show each piece's place in the outline, and then which hinge to take out or to pin. One press
gives one hint, however long it's held.

With one hinge or more, a hint begins by saying whether some answer has them all. If one does, the
places, the next hinge and Answer all come from such an answer. If none does, they come from the
answer that hints last led to, which at first is the puzzle's own.

Places that have been shown move to suit the player's hinges only if those work, and no answer with
them keeps those places. Then as few move as can, and the hint says that they've moved.

While the player's fit can be hinged, that fit is the answer, for hints and for Answer. A hint then
shows no new place and moves no piece, but marks a ring in the outline. Places that have been shown
move to the fit, and the hint says so if any does.

A hint should take about a second at most. That's measured by hand: on the hardest of some 45,000
puzzles of seven pieces, the slowest took 0.4 seconds in Chromium.

## What's kept

The shelf lasts between visits, and has each solution once. Solutions are the same, whatever their
addresses, if their puzzles look the same and they have the same hinges, closed in the same way.
Puzzles look the same if both figures lie the same way up, and the same pieces have the same places
and colors in the first. So the same hinges closed in another way are another solution. So is one
pin through three pieces, if other pairs were pinned.

The newer of two that are the same takes the older's place, at the front, and a shelf that was saved
with both shows only the newer. One that's damaged is left off, and the rest stay.

Each tab keeps its unfinished boards: the hinges, the pieces' places and their traces. They come
back after a reload or a visit to another puzzle, though Undo and the hints start afresh. Pressing
"Classic" while it's open counts as a new visit. Solving a puzzle or starting over drops its board,
and looking at the answer doesn't. If the browser refuses to save a board, the game goes on with no
warning. Closing the tab drops them all.

On an unfinished board, Start over is one step of Undo, which brings back the board and not the
hints. On an untouched board it adds no step. After Answer, it and "Try it again" do just what it
would have done before, so Undo brings back the player's own board. After a solve, both clear Undo.

## The rules that it keeps

An answer is a whole chain that closes into both figures. A hinge needs a corner of both its pieces.
A chain may branch, and it counts wherever it's closed. A piece that's let go clicks to a quarter
turn, or to a sixth on the triangular grid, so the proofs and the hints speak of no other angles.

The proofs are about where the pieces lie between moves. Every corner is then at whole-number
coordinates, so no rule depends on rounding. Four things that many of the rules rely on are only
tested:

- **The page itself:** that it uses the proved rules, and all of its controls, drawings and wording.
- **Which pieces count as in the outline,** and whether two pieces share a corner.
- **The shapes:** that each piece and figure has its corners in clockwise order, however it's
  turned, and never crosses itself.
- **That nothing overflows, panics or runs for ever.**

| Rule | Proved | Only tested |
|-|-|-|
| A chain has one hinge fewer than it has pieces | A chain counts as whole exactly when that's so, and then it's connected. Every puzzle and answer is whole | |
| Hinges go where corners meet | The first figure offers a hinge just where two pieces that are in it share a corner. A hinge goes in unless its pieces are already linked or don't share that corner | That a piece counts as back in the first figure after a full turn |
| The outline has a ring just where pieces match | The outline offers a hinge at every match, and nowhere else. Pinning or unpinning one moves no piece | |
| The verdict on a fit is true | There's a verdict exactly when every piece counts as in the outline and the chain isn't whole. "Can be hinged" means that pinning matches makes an answer with that fit and the player's hinges. It's always said if the pieces fill the outline exactly and the matches link them. "Nearly" means that there's an answer in which just the named pieces lie differently | For "Nearly", that this answer has the same cut lines, and that no fewer pieces would do. That "can't be hinged" is true. That pieces which all count as in the outline fill it exactly |
| A fit that can be hinged leads to a solve | Once every match is pinned or would be refused, whichever were chosen, the chain is whole and fills the outline | That the same rings stay as they're pinned |
| "Do it for me" does just what the verdict says | It acts only on "Nearly". It moves no piece that the verdict didn't name, and changes no hinge. A hinge that it asks to have taken out is one of the player's. That the new fit has the same cut lines and can be hinged is checked on every press, by a proved check | That it always finds a way, and the check never fails. That it asks for a hinge only when it must, and for as few as will do |
| A move changes only what it should | No move changes a piece's shape. Pinning or unpinning leaves the other hinges, and no other move changes any | Undo, Start over and Answer, which replace the board |
| A tap that turns a piece never changes a hinge | | Taps beside every shared corner of three puzzles, on Chromium's emulated touch screen |
| Undo brings back an unfinished board | | Random mixes of moves, Answer, "Try it again" and Start over |
| A piece goes into a hole that it exactly fills | | Every piece and turn that suits each hole, in both figures of 15 puzzles |
| Pinned corners never separate | They're at the same point on every board and in every answer | That they stay together during a drag or a loop |
| Pieces are never mirrored | Wherever a chain is laid, no piece is mirrored or stretched | The same during a drag or a loop |
| An answer fills both outlines without overlap | In every puzzle and answer, the pieces leave no gap or overlap, however thin, and nothing sticks out. The answer that a player is given has their own chain and angles, and the puzzle's figures | |
| Any hinges that do so are accepted | Any whole chain of the puzzle's pieces is accepted once its angles let it fill the second outline | That the controls can reach those angles |
| A hint is true | It says whether the player's hinges can work exactly when there's a hinge. It says that they can only if it has an answer with them all | That it says they can't only when that's so |
| A hint respects hinges that work | It says to take out a hinge only when it says that the hinges can't work. It never says that of hinges that fit the answer it's showing | That it finds any other answer with those hinges |
| Doing what hints say leads to a solve | A hinge to pin joins two pieces that aren't yet joined, and is in an answer with all the player's others. It says to swing only when the player's hinges are an answer's | That hints get there from any hinges, and that the controls can do as they say |
| A hint follows a fit that can be hinged | There's a hint about the fit exactly when it can be hinged. It shows no new place, and names a match that can be pinned, from an answer with that fit and the player's hinges | That the page prefers this hint and moves no piece for it, and that Answer follows the fit too |
| Places stay where they're shown | Except to suit a fit, a hint moves no place while the hinges fit the answer that it's showing. It says that places have moved exactly when it finds that a shown one has changed | Telling whether a place has changed, that as few move as can, and that a shown place isn't hidden again |
| The shelf has each solution once, and loses none that differs | Two solutions count as one exactly when their figures, pieces and hinges differ only in where each figure is drawn, and they close at the same angles. The address and the order of pinning make no difference. The shelf's list never has two that count as one, and leaves out a sound one only for a newer that's the same | That saving a solution removes no others, and that a sound one is restored at all |
| Nothing that's kept is lost | A board that's restored has the puzzle's pieces and the saved hinges and traces. Its pieces are where they were saved, if that keeps its pins together | That each move is saved correctly, and that an undamaged board is restored at all |
| An address always opens the same puzzle | | Every family of figures, Classic, and 482 addresses of each size are compared with a record. An edit to the search that changed only other addresses would be missed |
| The two figures differ | | No two that can be paired are alike, even turned or in a mirror |

Verdicts, hints and "Do it for me" are tested against a slow list of every answer, for puzzles of
each size. The page tests check after each event that the board and the hints belong to the open
puzzle, and that no closed chain has gone unnoticed. They also play a puzzle of each size on each
grid to the end, and find it on the shelf after a reload.

It's only tested that the search finds a puzzle. What it finds and what the shelf loads are checked
at run time, by the same proved check as the player's answer.

## The code

- site/src/rules has the exact geometry, the chain, the searches for puzzles, hints and verdicts,
  the mending of a fit, when two solutions are the same, and the proved claims. The longer proofs
  are in its proofs folder.
- site/src/motion has the floats: dragging, springs and a solution's film.
- site/src has the state (game, hand, camera, collection, drafts, playback) and the views.

**An address must always open the same puzzle:** the same figures and the same pieces. It's only a
seed, so don't add, remove, rename, redraw or reorder a figure or a family, and don't change what
the search tries or the random numbers that it draws. If site/src/rules/addresses.tests fails, undo
the edit, and never record a new digest. New figures or a new search need a new kind of address.

The page uses Stet's look, icons, dialog, menus, toasts, tooltips, shortcuts and extra/undo. It
leaves out extra/zoomable, since a drag has to move the chain and the mat frames itself, and tabs,
since each size's button deals a new puzzle and doesn't switch between panels.
