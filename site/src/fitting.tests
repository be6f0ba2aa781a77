// Fitting the loose pieces into the outline first, and pinning them there.
import test_tabs { BrowserTab, css, open_tab, role, wait }
import ./motion/rig { mean }
import ./motion/vector { Vector, drawn }
import ./playing {
  can_be_hinged, corner_at, corners, drag, exact_corners, lay, lay_fit, lay_piece, marked_ring,
  middle, open_puzzle, outline_rings, pieces, pins, puzzle_at, sentence,
}
import ./rules/fit_model { fits_with }

with test_tabs

const cannot_be_hinged = "This pattern can't be hinged. Try another."

test "rings appear in the outline as pieces match, and pinning them solves the puzzle" {
  (tab, puzzle) = (open_puzzle("3-34"), puzzle_at("3-34"))
  (expected, at_home) = ([1, 4].map(corner => corner_at(tab, corner)), pieces(tab))
  fit = fits_with(puzzle, [3, 1, 3])[0]
  lay_piece(tab, puzzle, 0, fit[0])
  expect outline_rings(tab).is_empty()
  lay_piece(tab, puzzle, 1, fit[1])
  expect outline_rings(tab) == ["Pin red and yellow at corner 1 of the fish"]
  expect tab.count(css(".vacated")) == 2
  expect ["red", "yellow"].map(color => corners(tab, ".vacated.{color}")) == at_home[..2]
  lay_piece(tab, puzzle, 2, fit[2])
  expect tab.count(css(".socket")) == 2 and sentence(tab) == can_be_hinged
  tab.click("Pin red and yellow at corner 2 of the fish")
  tab.click("Pin yellow and blue at corner 1 of the fish")
  expect sentence(tab) == "Solved! The heart swings into the fish."
  expect tab.count(css(".shelf li")) == 1
  wait(5.6s)
  expect pins(tab) == expected
}

test "a hinge that's pinned in the outline is an ordinary one, and is kept with the board" {
  tab = open_puzzle("3-34")
  first_corner = [corner_at(tab, 1)]
  lay(tab, "3-34", [3, 1, 3])
  tab.click("Pin red and yellow at corner 2 of the fish")
  rings: List<Text> = [
    "Pin yellow and blue at corner 1 of the fish",
    "Unpin red and yellow at corner 2 of the fish",
  ]
  for is_tall in [false, true] {
    if is_tall { tab.resize(390, 800) } else { tab.reload() }
    expect tab.count(css(".adrift")) == 0 and outline_rings(tab) == rings
    expect tab.is_visible("1 of 2 hinges") and sentence(tab) == can_be_hinged
  }

  fit = pieces(tab)
  tab.click("Back to pinning")
  wait(3s)
  expect pins(tab) == first_corner and outline_rings(tab).is_empty()
  expect tab.is_visible("Unpin red and yellow at corner 1")
  tab.click("Undo")
  expect pieces(tab) == fit and outline_rings(tab) == rings
  tab.click(rings[1])
  expect tab.is_visible("0 of 2 hinges") and pieces(tab) == fit
  tab.click("Undo")
  expect tab.is_visible("1 of 2 hinges") and pieces(tab) == fit
}

test "the outline takes along just the pieces that count as in it, when the window turns tall" {
  set_time_limit(120s)
  tab = open_puzzle("3-0", window: (1280, 800))
  lay(tab, "3-0", [0, 0, 0])
  tab.click("Turn blue right")
  expect sentence(tab).starts_with("2 of 3 in the ribbon.")
  (before, from) = (pieces(tab), corners(tab, ".second-figure")[0])
  tab.resize(390, 800)
  (after, to) = (pieces(tab), corners(tab, ".second-figure")[0])
  expect to != from and after[2] == before[2]
  for piece in [0, 1] {
    for i, (x, y) in before[piece] {
      expect after[piece][i] == (x + to.0 - from.0, y + to.1 - from.1)
    }
  }

  expect sentence(tab).starts_with("2 of 3 in the ribbon.")
}

test "each figure has its own rings, while some pieces are in one and some in the other" {
  (tab, puzzle) = (open_puzzle("4-23"), puzzle_at("4-23"))
  fit = fits_with(puzzle, [3, 0, 0, 2])[0]
  for piece in [0, 2] { lay_piece(tab, puzzle, piece, fit[piece]) }
  tab.press_in("Pin red and blue at corner 1 of the arrow", "space")
  tab.click("Pin yellow and green at corner 1")
  expect tab.is_visible("2 of 3 hinges") and tab.has_text(role(:status), "2 of 4 in the arrow.")
}

test "pinning all the rings of a fit that doesn't link solves nothing" {
  tab = open_puzzle("4-23")
  lay(tab, "4-23", [3, 0, 0, 2])
  rings = outline_rings(tab)
  expect rings == [
    "Pin red and blue at corner 1 of the arrow",
    "Pin yellow and green at corner 2 of the arrow",
  ]
  expect sentence(tab) == cannot_be_hinged
  for ring in rings { tab.click(ring) }
  expect sentence(tab) == cannot_be_hinged
  expect tab.is_visible("2 of 3 hinges") and tab.count(css(".shelf li")) == 0
}

test "two pieces can be swapped as the verdict says, and then a ring refuses pieces that are joined" {
  tab = open_puzzle("4-1")
  lay(tab, "4-1", [0, 0, 3, 1], at_origin: :green)
  expect sentence(tab) == "Nearly. Keep this pattern, and turn or swap blue and green."
  lay(tab, "4-1", [0, 0, 1, 3], at_origin: :blue)
  rings = outline_rings(tab)
  twins = rings.filter(ring => ring.starts_with("Pin red and yellow"))
  expect rings.size == 4 and twins.size == 2
  for ring in twins { tab.click(ring) }
  expect sentence(tab)
    == "The red and yellow pieces are already joined. Click a hinge to take it out first."
  others = rings.filter(it => not twins.has(it))
  tab.click(others[0])
  expect sentence(tab) == can_be_hinged
  tab.click(others[1])
  expect sentence(tab).starts_with("Solved!")
}

test "a ring where three pieces match asks which pair, and any two solve it by keyboard" {
  set_time_limit(240s)
  (first, second) = each((0, 1), (0, 2), (1, 0), (1, 2), (2, 0), (2, 1))
  tab = open_puzzle("3-51")
  lay(tab, "3-51", [5, 1, 0])
  expect outline_rings(tab) == ["Pin red and yellow at corner 1 of the crab"]
  expect sentence(tab) == "Nearly. Keep this pattern, and turn blue."
  lay(tab, "3-51", [5, 1, 3])
  ring = "Choose pieces to pin at corner 1 of the crab"
  expect outline_rings(tab) == [ring]
  tab.press("tab")
  for choice in [first, second] {
    expect tab.is_focused(ring)
    tab.press("enter")
    expect tab.texts(role(:menuitem)).map(it => it.cut(' ').1 else "")
      == ["red and yellow", "red and blue", "yellow and blue"]
    tab.press("home")
    for _ in 0..choice { tab.press("down") }
    tab.press("enter")
  }

  expect sentence(tab) == "Solved! The trapezoid swings into the crab."
}

test "Dudeney's pieces can be dragged onto their colors, and any three of the four rings solve it" {
  set_time_limit(240s)
  skipped = each(0..4)
  tab = open_puzzle("classic")
  for _ in 0..4 { tab.click("Hint") }
  for color in ["yellow", "yellow", "blue", "blue"] { tab.press_in("The {color} piece", "enter") }
  for color in ["red", "yellow", "blue", "green"] {
    wait(2s)
    (from, to) =
      (mean(exact_corners(tab, ".mat .piece.{color}")), mean(exact_corners(tab, ".hinted.{color}")))
    drag(tab, (from.x, from.y), (to.x + 9.0, to.y - 7.0))
  }

  // Red, yellow and blue meet at the triangle's own three corners, which are apart in it.
  shapes = pieces(tab)
  [meeting] =
    shapes[0].filter(it => shapes[1].has(it) and shapes[2].has(it)) else panic("they don't meet")
  rings = outline_rings(tab)
  expect rings.size == 4
  expect rings.all(ring => middle(tab, "[aria-label='{ring}'] .ring") != meeting)
  for ring in rings.filter(it => it != rings[skipped]) { tab.click(ring) }
  expect sentence(tab) == "Solved! The triangle swings into the square."
}

test "a fit with no ring can be one turn from a solve, which Answer then shows" {
  tab = open_puzzle("3-0")
  expected = [3, 1].map(corner => corner_at(tab, corner))
  lay(tab, "3-0", [0, 0, 0])
  expect outline_rings(tab).is_empty()
    and sentence(tab) == "Nearly. Keep this pattern, and turn red."
  lay(tab, "3-0", [3, 0, 0])
  expect outline_rings(tab).size == 2 and sentence(tab) == can_be_hinged
  fit = pieces(tab)
  tab.click("Answer")
  wait(1.4s)
  expect pins(tab) == expected
  wait(1s)
  expect pieces(tab) == fit and tab.count(css(".shelf li")) == 0
}

test "several pieces to turn or swap are listed in the order of their colors" {
  (tab, puzzle) = (open_puzzle("7-126"), puzzle_at("7-126"))

  // The last three are squares, and each is turned halfway round where it lies.
  var fit = copy puzzle.closing
  for piece in 4..7 {
    opposite = puzzle.chain.laid(puzzle.closing)[piece][2]
    fit[piece] =
      puzzle.chain.grid.taking(puzzle.chain.pieces[piece][0], opposite, fit[piece].turn + 2)
  }

  lay_fit(tab, puzzle, fit)
  expect sentence(tab) == "Nearly. Keep this pattern, and turn or swap purple, white and pink."
}

test "hints move their places to a fit that can be hinged, and mark its rings" {
  tab = open_puzzle("3-0")
  for _ in 0..3 { tab.click("Hint") }
  lay(tab, "3-0", [3, 0, 0])
  fit = pieces(tab)
  tab.click("Hint")
  expect sentence(tab)
    == "The places have moved to suit your fit. Pin red and yellow at the marked corner."
  expect pieces(tab) == fit
  expect ["red", "yellow", "blue"].map(color => corners(tab, ".hinted.{color}")) == fit
  expect marked_ring(tab).starts_with("Pin red and yellow")
  tab.click(marked_ring(tab))
  expect sentence(tab) == can_be_hinged
  tab.click("Hint")
  expect sentence(tab) == "Your hinges can make the ribbon. Pin red and blue at the marked corner."
  tab.resize(390, 800)
  tab.click(marked_ring(tab))
  expect sentence(tab).starts_with("Solved!")
}

test "a hint about a fit shows no place, and isn't a step of Undo" {
  tab = open_puzzle("3-34")
  lay(tab, "3-34", [3, 1, 3])
  tab.reload()
  for _ in 0..4 {
    tab.click("Hint")
    expect sentence(tab) == "Pin red and yellow at the marked corner."
  }

  expect tab.count(css(".hinted")) == 0 and tab.is_disabled("Undo")
  tab.click("Back to pinning")
  tab.click("Hint")
  expect sentence(tab) == "The outline now shows a place for the red piece."
}

test "with a fit that can't be hinged as it lies, hints show places and then go back to pinning" {
  tab = open_puzzle("3-0")
  lay(tab, "3-0", [0, 0, 0])
  for color in ["red", "yellow", "blue"] {
    tab.click("Hint")
    expect sentence(tab) == "The outline now shows a place for the {color} piece."
  }

  tab.click("Hint")
  expect sentence(tab).starts_with("Pin ") and tab.is_disabled("Back to pinning")
}

test "a turned diamond goes into the hole of its shape, and stays there after a reload" {
  set_time_limit(120s)
  (tab, puzzle) = (open_puzzle("5-848258"), puzzle_at("5-848258"))
  fit = fits_with(puzzle, [2, 3, 1, 2, 0])[0]
  lay_fit(tab, puzzle, fit[..4])
  shift = exact_corners(tab, ".second-figure")[0] - Vector.of(:square, puzzle.second.outline[0])
  hole = mean(drawn(:square, puzzle.chain.laid(fit)[4])) + shift
  tab.click("The purple piece")
  wait(2s)
  held = mean(exact_corners(tab, ".mat .piece.purple"))
  drag(tab, (held.x, held.y), (hole.x, hole.y))
  expect sentence(tab) == "Nearly. Keep this pattern, and turn purple."
  tab.reload()
  expect sentence(tab) == "Nearly. Keep this pattern, and turn purple."

  // The keys keep to whole cells.
  for key in ["up", "down"] { tab.press_in("The purple piece", key) }
  expect sentence(tab).starts_with("4 of 5 in the bell.")
  for _ in 0..2 { tab.click("Undo") }
  tab.click("Do it for me")
  expect sentence(tab) == can_be_hinged
}
