// Taps on a touch screen, where the browser picks what to click only after the finger has lifted.
import math { tau }
import test_tabs { BrowserTab, css, role, wait }
import ./drawing { paint }
import ./motion/vector { Bounds, Vector }
import ./playing {
  blue, blue_at_home, corners, exact_corners, lay_piece, open_puzzle, phone, pieces, pin, puzzle_at,
  sentence,
}

with test_tabs

fn tap_at(tab: BrowserTab, point: Vector) {
  tab.finger_down(css(".mat"), point.x, point.y)
  tab.finger_up()
}

// The point of a piece that's this many pixels from one of its corners, once it has come to rest.
fn near_corner(tab: BrowserTab, color: Str, corner: Int, pixels: F64) -> Vector {
  wait(2s)
  shape = exact_corners(tab, ".mat .piece.{color}")
  ahead = (shape[(corner + 1) % shape.size] - shape[corner]).angle()
  behind = (shape[(corner - 1).floor_mod(shape.size)] - shape[corner]).angle()
  on_screen = tab.bounding_box(css(".first-figure"))
  on_mat = Bounds.around(exact_corners(tab, ".first-figure"))
  reach = pixels * on_mat.extent().x / on_screen.width
  shape[corner] + Vector { x: reach }.turned(ahead + (behind - ahead).floor_mod(tau) / 2.0)
}

test "a tap that turns a piece home leaves its corner as it was, and the next tap is the ring's" {
  set_time_limit(120s)
  hinges = each(1, 0)
  tab = open_puzzle("3-34", window: phone, has_touch: true)
  if hinges == 1 { tab.tap("Pin red and blue at corner 6") }
  tab.tap("The blue piece")
  for _ in 0..2 { tab.tap("Turn blue right") }
  tap_at(tab, near_corner(tab, "blue", 0, 10.0))
  expect tab.is_visible("{hinges} of 2 hinges")
  expect tab.is_focused("The blue piece")
  if each(false, true) {
    tab.reload()
    expect corners(tab, blue) == blue_at_home and tab.is_visible("{hinges} of 2 hinges")
  }

  tab.tap(css("#socket--100-300"))
  expect tab.is_visible("{1 - hinges} of 2 hinges")
}

test "a tap that swings a piece into the outline leaves the chain whole" {
  set_time_limit(120s)
  (tab, puzzle) = (open_puzzle("3-34", window: phone, has_touch: true), puzzle_at("3-34"))
  for ring in ["Pin red and yellow at corner 1", "Pin yellow and blue at corner 4"] {
    tab.tap(ring)
  }

  lay_piece(tab, puzzle, 0, puzzle.closing[0])
  tab.press_in("The yellow piece", "enter")
  tap_at(tab, near_corner(tab, "yellow", 0, 10.0))
  expect sentence(tab).starts_with("2 of 3 in the fish.") and tab.is_visible("2 of 2 hinges")
}

// Each piece in turn is put one step from home, so that a tap at any corner brings rings under it.
test "a tap either turns a piece or presses a ring, and never does both" {
  set_time_limit(240s)
  (code, hinge_count) = each(("3-51", 0), ("4-1", 3), ("classic", 2))
  tab = open_puzzle(code, window: phone, has_touch: true, frame_rate: 4)
  chain = puzzle_at(code).chain
  pin(tab, chain.hinges[..hinge_count])
  var turns = 0
  for piece, shape in chain.pieces {
    color = paint(piece).name
    for corner in 0..shape.size {
      if chain.pieces.count(it => it.has(shape[corner])) == 1 { continue }
      tab.press_in("The {color} piece", "shift+enter")
      point = near_corner(tab, color, corner, 8.0)
      (before, tray) = (pieces(tab), tab.texts(css(".tray")))
      tap_at(tab, point)
      has_menu = tab.count(role(:menu)) > 0
      has_pressed_ring = has_menu or tab.texts(css(".tray")) != tray
      if pieces(tab) != before {
        expect not has_pressed_ring
        turns += 1
      }

      if has_menu { tab.press("escape") }
      tab.press("b")
    }
  }

  expect turns >= chain.pieces.size
}
