// Steps that the page tests share, and ways to read the drawings back.
import test_tabs { BrowserTab, css, open_tab, role, wait }
import ./drawing { paint, pair_name }
import ./motion/vector { Vector, rounded }
import ./rules/dissection { Dissection }
import ./rules/links { links_from }

pub fn number(text: Str?) -> F64 { (text else "").to_float() else panic("that isn't a number") }

pub fn exact_corners(tab: BrowserTab, selector: Str) -> List<Vector> {
  points = tab.attribute(css(selector), "points") else panic("that isn't a polygon")
  points.words()
    .list()
    .map(word => Vector { x: number(word.cut(',').0), y: number(word.cut(',').1) })
}

pub fn corners(tab: BrowserTab, selector: Str) -> List<(Int, Int)> {
  exact_corners(tab, selector).map(corner => (rounded(corner.x), rounded(corner.y)))
}

// Every piece, hinge and trace on the mat, once it has come to rest.
pub fn work_on_mat(tab: BrowserTab) -> List<List<(Int, Int)>> {
  wait(3s)
  colors = List.filled_by(tab.count(css(".mat .piece")), piece => paint(piece).name)
  hinges = List.filled_by(
    tab.count(css(".mat .hinge")),
    i => ".mat .hinge:nth-child({i + 1} of .hinge) .leaf",
  )
  traces = colors.map(color => ".trace.{color}").filter(trace => tab.count(css(trace)) > 0)
  (colors.map(color => ".mat .piece.{color}") + hinges + traces).map(shape => corners(tab, shape))
}

pub fn hold(tab: BrowserTab, x: F64, y: F64) {
  tab.point_at(css(".mat"), x, y)
  tab.pointer_down()
}

// Drags from one point of the mat to another, and waits for the chain to come to rest.
pub fn drag(tab: BrowserTab, from: (F64, F64), to: (F64, F64)) {
  hold(tab, from.0, from.1)
  tab.point_at(css(".mat"), to.0, to.1)
  tab.pointer_up()
  wait(1.4s)
}

// Opens the first puzzle, and pins the two hinges that make the fish.
pub fn pinned_heart() -> BrowserTab {
  tab = open_tab("/")
  tab.click("Pin red and yellow at corner 1")
  tab.click("Pin yellow and blue at corner 4")
  tab
}

// Turns the red piece into the fish's head, carries it there, and swings the other two into place.
pub fn swing_into_fish(tab: BrowserTab) {
  tab.click("Turn red left")
  for _ in 0..8 { tab.press_in("The red piece", "right") }
  tab.press("down")
  for color in ["yellow", "yellow", "blue", "blue"] { tab.press_in("The {color} piece", "enter") }
}

// Dudeney's triangle closes with its third hinge at either of two points on its base, whose x are
// 115 and 341. The page's own answer uses the second.
pub fn pinned_triangle(base_x: Int) -> BrowserTab {
  tab = open_tab("/?puzzle=classic")
  for corner in ["113-196", "339-196", "{base_x}-392"] { tab.click(css("#socket-{corner}")) }
  tab
}

// Pins a solution's hinges, and turns each piece on its pin until the chain is closed.
pub fn solve(tab: BrowserTab, solution: Dissection) {
  (chain, turns) = (solution.chain, solution.turns())
  for hinge in chain.hinges {
    tab.click(css("#socket-{hinge.at.x}-{hinge.at.y}"))
    if tab.count(role(:menuitem)) > 0 { tab.click("Pin {pair_name(hinge)}") }
  }

  for link in links_from(chain, [0]) {
    for _ in 0..(turns[link.child] - turns[link.parent]).floor_mod(chain.grid.steps) {
      tab.press_in("The {paint(link.child).name} piece", "enter")
    }
  }
}
