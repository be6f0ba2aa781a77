// Steps that the page tests share, and ways to read the drawings back.
import math { tau }
import test_tabs { BrowserTab, css, open_blank_tab, open_tab, role, wait }
import ./drawing { Paint, paint, pair_name }
import ./motion/vector { Vector, drawn, rounded }
import ./rules/chain { Hinge }
import ./rules/dissection { Dissection }
import ./rules/fit_model { fits_with }
import ./rules/grid { Placement, Point, cell_side }
import ./rules/links { links_from }
import ./rules/puzzles { Code }

pub const phone = (390, 800)

pub const blue = ".mat .piece.blue"

// The blue piece's corners in the first puzzle.
pub const blue_at_home = [(-100, 300), (-200, 400), (-300, 300)]
pub const blue_in_fish = [(200, 100), (300, 200), (200, 300)]

pub const can_be_hinged = "This fit can be hinged. Click its rings to make one chain."

fn number(text: Str?) -> F64 { (text else "").to_float() else panic("that isn't a number") }

pub fn exact_corners(tab: BrowserTab, selector: Str) -> List<Vector> {
  points = tab.attribute(css(selector), "points") else panic("that isn't a polygon")
  points.words()
    .list()
    .map(word => Vector { x: number(word.cut(',').0), y: number(word.cut(',').1) })
}

pub fn corners(tab: BrowserTab, selector: Str) -> List<(Int, Int)> {
  exact_corners(tab, selector).map(corner => (rounded(corner.x), rounded(corner.y)))
}

pub fn middle(tab: BrowserTab, circle: Str) -> (Int, Int) {
  (
    rounded(number(tab.attribute(css(circle), "cx"))),
    rounded(number(tab.attribute(css(circle), "cy"))),
  )
}

// The selector of the first figure's ring at the corner with this number.
pub fn ring_at(corner: Int) -> Text { "[aria-label$='at corner {corner}']" }

pub fn corner_at(tab: BrowserTab, corner: Int) -> (Int, Int) {
  middle(tab, "{ring_at(corner)} .ring")
}

// Where each hinge's pin is drawn.
pub fn pins(tab: BrowserTab) -> List<(Int, Int)> {
  List.filled_by(
    tab.count(css(".mat .hinge")),
    i => middle(tab, ".mat .hinge:nth-child({i + 1} of .hinge) .pin"),
  )
}

// Every piece, hinge and trace on the mat, once it has come to rest.
pub fn work_on_mat(tab: BrowserTab) -> List<List<(Int, Int)>> {
  wait(3s)
  colors = List.filled_by(tab.count(css(".mat .piece")), piece => paint(piece).name)
  hinges = List.filled_by(
    tab.count(css(".mat .hinge")),
    i => ".mat .hinge:nth-child({i + 1} of .hinge) .leaf",
  )
  traces = colors.map(color => ".trace.{color}").filter(trace => tab.count(css(trace)) > 0)
  (colors.map(color => ".mat .piece.{color}") + hinges + traces).map(shape => corners(tab, shape))
}

pub fn hold(tab: BrowserTab, x: F64, y: F64) {
  tab.point_at(css(".mat"), x, y)
  tab.pointer_down()
}

// Drags from one point of the mat to another, and waits for the chain to come to rest.
pub fn drag(tab: BrowserTab, from: (F64, F64), to: (F64, F64)) {
  hold(tab, from.0, from.1)
  tab.point_at(css(".mat"), to.0, to.1)
  tab.pointer_up()
  wait(1.4s)
}

// Every frame has to be run, so a low rate keeps a long test quick.
pub fn open_puzzle(
  code: Str,
  window: (Int, Int)? = none,
  has_touch: Bool = false,
  frame_rate: Int = 10,
) -> BrowserTab {
  tab = open_blank_tab()
  if has_touch { tab.add_touch_screen() }
  if window is some((width, height)) { tab.resize(width, height) }
  tab.visit("/?puzzle={code}")
  tab.set_frame_rate(frame_rate)
  tab
}

// Opens the first puzzle, and pins the two hinges that make the fish.
pub fn pinned_heart(browser: Str = "tab") -> BrowserTab {
  tab = open_tab("/", browser: browser)
  tab.click("Pin red and yellow at corner 1")
  tab.click("Pin yellow and blue at corner 4")
  tab
}

// Turns the red piece into the fish's head, carries it there, and swings the other two into place.
pub fn swing_into_fish(tab: BrowserTab) {
  tab.click("Turn red left")
  for _ in 0..8 { tab.press_in("The red piece", "right") }
  tab.press("down")
  for color in ["yellow", "yellow", "blue", "blue"] { tab.press_in("The {color} piece", "enter") }
}

// Dudeney's triangle closes with its third hinge at either of two points on its base, whose x are
// 115 and 341. The page's own answer uses the second.
pub fn pinned_triangle(base_x: Int) -> BrowserTab {
  tab = open_tab("/?puzzle=classic")
  for corner in ["113-196", "339-196", "{base_x}-392"] { tab.click(css("#socket-{corner}")) }
  tab
}

// Where three corners meet, a menu asks which two, and gets a choice such as "Pin red and blue".
pub fn press_ring(tab: BrowserTab, selector: Str, choice: Str) {
  tab.click(css(selector))
  if tab.count(role(:menuitem)) > 0 { tab.click(choice) }
}

// Pins these hinges in the first figure.
pub fn pin(tab: BrowserTab, hinges: [Hinge]) {
  for hinge in hinges {
    press_ring(tab, "#socket-{hinge.at.x}-{hinge.at.y}", "Pin {pair_name(hinge)}")
  }
}

// Pins a solution's hinges, and turns each piece on its pin until the chain is closed.
pub fn solve(tab: BrowserTab, solution: Dissection) {
  (chain, turns) = (solution.chain, solution.turns())
  pin(tab, chain.hinges)
  for link in links_from(chain, [0]) {
    for _ in 0..(turns[link.child] - turns[link.parent]).floor_mod(chain.grid.steps) {
      tab.press_in("The {paint(link.child).name} piece", "enter")
    }
  }
}

pub fn sentence(tab: BrowserTab) -> Text { tab.texts(css(".bench [role=status]"))[0] }

pub fn puzzle_at(code: Str) -> Dissection {
  (Code.parse(code) else panic("that isn't a puzzle")).build()
}

// Moves a loose piece to this placement in the outline, by keyboard, from wherever it is.
pub fn lay_piece(tab: BrowserTab, puzzle: Dissection, piece: Int, placement: Placement) {
  (grid, color) = (puzzle.chain.grid, paint(piece).name)
  wanted = drawn(grid, grid.place_all(puzzle.chain.pieces[piece], placement))
  wait(2s)
  shape = exact_corners(tab, ".mat .piece.{color}")
  angle = (wanted[1] - wanted[0]).angle() - (shape[1] - shape[0]).angle()
  tab.focus("The {color} piece")
  for _ in 0..rounded(angle / tau * F64(grid.steps)).floor_mod(grid.steps) { tab.press("enter") }
  wait(2s)
  shift = exact_corners(tab, ".second-figure")[0] - Vector.of(grid, puzzle.second.outline[0])
  gap = (wanted[0] + shift - exact_corners(tab, ".mat .piece.{color}")[0]).on_grid(grid, cell_side)
  for _ in 0..gap.x.abs() / cell_side {
    tab.press(if gap.x > 0 { "right" } else { "left" })
  }

  for _ in 0..gap.y.abs() / cell_side {
    tab.press(if gap.y > 0 { "down" } else { "up" })
  }
}

pub fn lay_fit(tab: BrowserTab, puzzle: Dissection, fit: [Placement]) {
  for piece, placement in fit { lay_piece(tab, puzzle, piece, placement) }
}

// Fills the outline with the loose pieces, each turned right by these many steps from how it
// starts. If several fits have those turns, `at_origin` is the piece that has a corner at (0, 0),
// which in the anvil and the bowl is the tip on the right.
pub fn lay(tab: BrowserTab, code: Str, turns: [Int], at_origin: Paint? = none) {
  puzzle = puzzle_at(code)
  var fits = fits_with(puzzle, turns)
  if at_origin is some(color) {
    fits.retain(it => puzzle.chain.laid(it)[Int(color)].has(Point {}))
  }

  [fit] = fits else panic("that isn't just one fit")
  lay_fit(tab, puzzle, fit)
}

// The labels of the rings in the outline.
pub fn outline_rings(tab: BrowserTab) -> List<Text> {
  ending = " of the {tab.texts(css(".caption"))[1]}"
  List
    .filled_by(
      tab.count(css(".socket")),
      i => tab.name_of(css(".socket:nth-child({i + 1} of .socket)")),
    )
    .filter(label => label.ends_with(ending))
}

pub fn pieces(tab: BrowserTab) -> List<List<(Int, Int)>> {
  wait(3s)
  List.filled_by(tab.count(css(".mat .piece")), it => corners(tab, ".mat .piece.{paint(it).name}"))
}

pub fn marked_ring(tab: BrowserTab) -> Text {
  outline_rings(tab)
      .first_where(ring => middle(tab, "[aria-label='{ring}'] .ring") == middle(tab, ".beacon"))
    else panic("the mark isn't on a ring in the outline")
}
