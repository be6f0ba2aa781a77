# Swing It into Shape

A puzzle about hinged dissections. Cut pieces fill one figure, such as a heart, beside the outline
of another, such as a fish. Pin the pieces into one chain, and swing it from one into the other.

- **Pin.** Click a ring to hinge two corners, and click again to take the hinge out.
- **Swing.** Drag a piece round its pin, or click it to turn it a step. The red piece carries the
  chain. Loose pieces can be tried in the outline first, but only a whole chain counts.
- **Close.** Once the chain makes the second figure, it loops, and goes on your shelf.

Puzzles have three to seven pieces. The page cuts each one when you ask, by searching for a chain
between two of its 77 figures, and the address names it so that you can share it. "Classic" is
Dudeney's triangle and square. A hint says whether your own hinges can work. Press `?` for the keys.

It's written in Stet, whose pages are experimental, and has only been tried in Chromium.

    stet run --watch    # serves the page
    stet prove          # proves the claims
    stet test           # runs the tests, some of them in Chromium
    stet release        # writes the site to site/dist

## The rules that it keeps

Between moves, every corner is at whole-number coordinates, so no rule depends on rounding. The
proofs are about those positions, and about calls that don't overflow.

| Rule | Proved | Only tested |
|-|-|-|
| A chain has one hinge fewer than it has pieces | A chain counts as whole exactly when that's so, and then it's connected. A hinge goes in exactly when it joins corners of two pieces that aren't yet joined | Taking one hinge out leaves the others |
| Pinned corners never separate | They're at the same point on every board and in every solution | They stay together in what's drawn during a drag or a loop, which uses floats |
| Pieces are never mirrored | No way of laying a piece mirrors or stretches it | Nor does drawing it at any angle |
| An answer fills both outlines without overlap | Every puzzle and answer has to pass a check. If it does, as many pieces wind round each whole-number point as the outline does. There are 100 such points along a cell's side | The pieces and figures are simple clockwise polygons, so that this means one piece inside and none outside. Listing a laid piece's corners and sides, which the check and its claim share |
| Any hinges that do so are accepted | | The check never looks at the puzzle's own hinges. All four ways to hinge Dudeney's pieces pass it, and its test of filling agrees with counting cells |
| The two figures differ | | No two that can be paired are alike, even turned or in a mirror |

Everything else is only tested: that the search finds a puzzle, the hints, the count of pieces that
fit, the shelf, and all of the controls and drawings.

A piece that's let go clicks to a quarter turn, or to a sixth on the triangular grid, so a chain can
only be closed at those angles. There are only a few dozen pairs of figures for three pieces, so
those come round again soonest.

## The code

- site/src/rules has the exact geometry, the chain, the search for puzzles, and all the claims.
- site/src/motion has the floats: dragging, springs and a solution's film.
- site/src has the state (game, hand, camera, collection, playback) and the views.

A puzzle's address is its seed, so a change to the figures or the search changes what old links open,
and the puzzles that the page tests play.

The page uses Stet's look, icons, dialog, menus, toasts, tooltips, shortcuts and extra/undo. It
leaves out extra/zoomable, since a drag has to move the chain and the mat frames itself, and tabs,
since each size's button deals a new puzzle and doesn't switch between panels.
