// The button that turns and swaps the pieces, when the verdict on a fit is "Nearly".
import test_tabs { BrowserTab, css, wait }
import ./drawing { Paint }
import ./playing {
  can_be_hinged, corners, lay, lay_piece, marked_ring, open_puzzle, outline_rings, phone, pieces,
  puzzle_at, sentence,
}
import ./rules/fit_model { fits_with }

with test_tabs

const button = "Do it for me"

// How the pieces look when they're laid by hand with these turns.
fn laid_by_hand(code: Str, turns: [Int], at_origin: Paint? = none) -> List<List<(Int, Int)>> {
  tab = open_puzzle(code)
  lay(tab, code, turns, at_origin: at_origin)
  shapes = pieces(tab)
  tab.close()
  shapes
}

test "the button turns the one piece, even after a hint, and leaves the pinning to the player" {
  set_time_limit(120s)
  expected = laid_by_hand("3-0", [3, 0, 0])
  tab = open_puzzle("3-0")
  lay(tab, "3-0", [0, 0, 0])
  expect sentence(tab) == "Nearly. Keep this pattern, and turn red."
  if each(false, true) {
    tab.click("Hint")
    expect sentence(tab) == "The outline now shows a place for the red piece."
  }

  before = pieces(tab)
  tab.click(button)

  // It glides, so for a moment it's neither here nor there.
  wait(200ms)
  expect not [before[0], expected[0]].has(corners(tab, ".mat .piece.red"))
  expect pieces(tab) == expected and sentence(tab) == can_be_hinged
  expect tab.is_visible("0 of 2 hinges") and not tab.is_visible(button)
  rings = outline_rings(tab)
  expect rings.size == 2
  for ring in rings {
    expect tab.count(css(".shelf li")) == 0
    tab.click(ring)
  }

  expect tab.count(css(".shelf li")) == 1
}

test "a swap is one step of Undo, and is kept with the board" {
  set_time_limit(120s)
  expected = laid_by_hand("4-1", [0, 0, 1, 3], at_origin: :blue)
  tab = open_puzzle("4-1")
  lay(tab, "4-1", [0, 0, 3, 1], at_origin: :green)
  before = pieces(tab)
  tab.click(button)
  expect pieces(tab) == expected and outline_rings(tab).size == 4
  tab.click("Undo")
  expect pieces(tab) == before and sentence(tab).starts_with("Nearly.")
  tab.click(button)
  tab.reload()
  expect pieces(tab) == expected and sentence(tab) == can_be_hinged
}

test "the button stays while a ring's refusal has the sentence's place" {
  set_time_limit(120s)
  tab = open_puzzle("4-1")
  lay(tab, "4-1", [0, 0, 3, 1], at_origin: :green)
  for ring in outline_rings(tab).filter(it => it.starts_with("Pin red and yellow")) {
    tab.click(ring)
  }

  expect sentence(tab).starts_with("The red and yellow pieces are already joined.")
  tab.click(button)
  expect sentence(tab) == can_be_hinged and tab.is_visible("1 of 3 hinges")
}

test "three pieces are turned and swapped at once, and the others stay" {
  set_time_limit(120s)
  tab = open_puzzle("5-0")
  lay(tab, "5-0", [2, 4, 1, 3, 5], at_origin: :green)
  expected = pieces(tab)
  lay(tab, "5-0", [2, 4, 1, 0, 1], at_origin: :blue)
  expect sentence(tab) == "Nearly. Keep this pattern, and turn or swap blue, green and purple."
  before = pieces(tab)
  tab.click(button)
  expect pieces(tab) == expected and outline_rings(tab).size == 4
  expect pieces(tab)[..2] == before[..2]
}

// Turning red would also do in the first, and turning or swapping red and yellow in the second.
test "where other pieces would do as well, the verdict and the button always pick the same ones" {
  set_time_limit(120s)
  (code, turns, named, mended) = each(
    ("3-10", [2, 3, 0], "turn yellow", [2, 5, 0]),
    ("3-16", [1, 2, 1], "turn or swap yellow and blue", [1, 4, 5]),
  )
  expected = laid_by_hand(code, mended)
  tab = open_puzzle(code)
  lay(tab, code, turns)
  expect sentence(tab) == "Nearly. Keep this pattern, and {named}."
  red = pieces(tab)[0]
  tab.click(button)
  expect pieces(tab) == expected and expected[0] == red
}

test "there's no button unless the verdict is Nearly" {
  set_time_limit(120s)
  (tab, puzzle) = (open_puzzle("3-0"), puzzle_at("3-0"))
  for piece, placement in fits_with(puzzle, [0, 0, 0])[0] {
    expect not tab.is_visible(button)
    lay_piece(tab, puzzle, piece, placement)
  }

  expect tab.is_visible(button)
  tab.click("Answer")
  expect not tab.is_visible(button)
  tab.visit("/?puzzle=3-34")
  lay(tab, "3-34", [3, 1, 3])
  expect sentence(tab) == can_be_hinged and not tab.is_visible(button)
  tab.visit("/?puzzle=4-23")
  lay(tab, "4-23", [3, 0, 0, 2])
  expect sentence(tab).starts_with("This pattern can't") and not tab.is_visible(button)
}

test "of the ways to lay the named pieces, it picks one that keeps the player's hinge" {
  set_time_limit(120s)
  tab = open_puzzle("3-10")
  lay(tab, "3-10", [5, 2, 3])
  expect sentence(tab) == "Nearly. Keep this pattern, and turn or swap yellow and blue."
  tab.click(outline_rings(tab).filter(it => it.starts_with("Pin yellow and blue"))[0])
  tab.click(button)
  expect sentence(tab) == can_be_hinged and tab.is_visible("1 of 2 hinges")
}

test "a hinge that every way would pull apart is marked, and nothing moves until it's out" {
  set_time_limit(120s)
  tab = open_puzzle("3-10")
  lay(tab, "3-10", [3, 3, 0])
  tab.click(outline_rings(tab).filter(it => it.starts_with("Pin red and yellow"))[0])
  tab.reload()
  before = pieces(tab)
  tab.click(button)
  expect sentence(tab)
    == "A hinge is in the way. Take out the marked hinge, between red and yellow."
  expect pieces(tab) == before and tab.is_visible("1 of 2 hinges") and tab.is_disabled("Undo")
  expect tab.is_focused(button) and marked_ring(tab).starts_with("Unpin red and yellow")
  tab.click(marked_ring(tab))
  expect tab.count(css(".beacon")) == 0
  tab.click(button)
  expect sentence(tab) == can_be_hinged and tab.is_visible("0 of 2 hinges")
}

test "by keyboard, the focus goes on to the ring, and the hinge that's there stays" {
  set_time_limit(120s)
  expected = laid_by_hand("3-51", [5, 1, 3])
  tab = open_puzzle("3-51")
  lay(tab, "3-51", [5, 1, 0])
  tab.press_in("Pin red and yellow at corner 1 of the crab", "enter")
  for _ in 0..8 {
    if not tab.is_focused(button) { tab.press("tab") }
  }

  expect tab.is_focused(button)
  tab.press("enter")
  expect pieces(tab) == expected and tab.is_visible("1 of 2 hinges")
  expect tab.is_focused("Choose pieces to pin at corner 1 of the crab")
  tab.press("enter")
  tab.click("Pin red and blue")
  expect sentence(tab).starts_with("Solved!")
}

test "the focus goes to the first of several rings, which a held key doesn't pin" {
  set_time_limit(120s)
  key = each("enter", "space")
  tab = open_puzzle("3-0")
  lay(tab, "3-0", [0, 0, 0])
  tab.focus(button)
  tab.key_down(key)
  for _ in 0..3 { tab.key_repeat(key) }
  tab.key_up(key)
  expect tab.is_focused(css("[aria-label$='at corner 1 of the ribbon']"))
  expect tab.is_visible("0 of 2 hinges")
  tab.press(key)
  expect tab.is_visible("1 of 2 hinges")
}

test "the whole button is in view, and the mat keeps its size as it comes and goes" {
  set_time_limit(240s)
  (width, has_touch) = each((360, false), (360, true), (705, true), (1089, true), (1280, false))
  tab = open_puzzle("5-0", has_touch: has_touch, frame_rate: 4)
  tab.resize(width, 740)
  mat = tab.bounding_box(css(".mat"))
  lay(tab, "5-0", [2, 4, 1, 0, 1], at_origin: :blue)
  expect tab.is_visible(button) and tab.bounding_box(css(".mat")) == mat
  footer = tab.bounding_box(css(".bench footer"))
  for box in tab.bounding_boxes(css(".moves button")) {
    expect footer.x <= box.x and box.x + box.width <= footer.x + footer.width
    expect mat.y + mat.height <= box.y and box.y + box.height <= 740.0
  }

  tab.click("Hint")
  expect tab.is_visible(button) and tab.bounding_box(css(".mat")) == mat
  tab.click(button)
  expect sentence(tab) == can_be_hinged and tab.bounding_box(css(".mat")) == mat
}

// Presses a point of the window, whatever is there and however the page has scrolled.
fn press_at(tab: BrowserTab, x: F64, y: F64, has_touch: Bool, held: Duration = 0s) {
  page = tab.bounding_box(css("html"))
  if has_touch {
    tab.finger_down(css("html"), x - page.x, y - page.y)
  } else {
    tab.point_at(css("html"), x - page.x, y - page.y)
    tab.pointer_down()
  }

  wait(held)
  if has_touch { tab.finger_up() } else { tab.pointer_up() }
}

test "pressing the button twice is one move, and Back to pinning works a little later" {
  set_time_limit(240s)
  window = each((390, 800), (1024, 768))
  has_touch = each(false, true)
  tab = open_puzzle("3-0", window: window, has_touch: has_touch, frame_rate: 4)
  lay(tab, "3-0", [0, 0, 0])
  before = pieces(tab)
  box = tab.bounding_box(button)
  for _ in 0..2 {
    press_at(tab, box.x + box.width / 2.0, box.y + box.height / 2.0, has_touch)
    wait(400ms)
  }

  expect sentence(tab) == can_be_hinged
  expect pieces(tab)[0] != before[0] and pieces(tab)[1..] == before[1..]
  tab.click("Undo")
  expect pieces(tab) == before
  tab.click(button)
  wait(2s)
  tab.click("Back to pinning")
  expect tab.is_disabled("Back to pinning") and sentence(tab).starts_with("Click a ring")
}

// In the shortest window, the page scrolls to the ring that gets the focus.
test "for a second, no press where the button was changes anything, in any window" {
  set_time_limit(240s)
  window = each((360, 740), (740, 260), (900, 700), (1280, 800))
  has_touch = each(false, true)
  tab = open_puzzle("3-0", window: window, has_touch: has_touch, frame_rate: 4)
  lay(tab, "3-0", [0, 0, 0])
  before = pieces(tab)
  tab.focus(button)
  box = tab.bounding_box(button)
  (left, right) = (box.x + 0.2, box.x + box.width - 0.2)
  (top, bottom) = (box.y + 0.2, box.y + box.height - 0.2)
  press_at(tab, (left + right) / 2.0, (top + bottom) / 2.0, has_touch)
  for (x, y) in [(left, top), (right, bottom), (left, bottom), (right, top)] {
    wait(200ms)
    press_at(tab, x, y, has_touch)
  }

  // This one begins within the second, and ends after it.
  wait(150ms)
  press_at(tab, (left + right) / 2.0, (top + bottom) / 2.0, has_touch, held: 100ms)
  expect sentence(tab) == can_be_hinged and tab.is_visible("0 of 2 hinges")
  expect tab.is_focused(css("[aria-label$='at corner 1 of the ribbon']"))
  tab.click("Undo")
  expect pieces(tab) == before
}

test "the other controls work at once after the button, and its place does after a second" {
  set_time_limit(120s)
  tab = open_puzzle("3-0", window: phone, has_touch: true, frame_rate: 4)
  lay(tab, "3-0", [0, 0, 0])
  tab.tap(button)
  tab.tap(outline_rings(tab)[0])
  expect tab.is_visible("1 of 2 hinges")
  tab.tap("Undo")
  expect tab.is_visible("0 of 2 hinges")
  wait(1s)
  tab.tap("Back to pinning")
  expect tab.is_disabled("Back to pinning")
}

test "the button's place stays quiet for its second, though Undo brings the button back" {
  set_time_limit(120s)
  tab = open_puzzle("3-0", frame_rate: 4)
  lay(tab, "3-0", [0, 0, 0])
  box = tab.bounding_box(button)
  (x, y) = (box.x + box.width / 2.0, box.y + box.height / 2.0)
  press_at(tab, x, y, has_touch: false)
  expect sentence(tab) == can_be_hinged
  tab.press("ctrl+z")
  expect tab.bounding_box(button).overlaps(box)
  wait(400ms)
  press_at(tab, x, y, has_touch: false)
  expect sentence(tab) == "Nearly. Keep this pattern, and turn red."
  wait(2s)
  press_at(tab, x, y, has_touch: false)
  expect sentence(tab) == can_be_hinged
}
