// Reads the page's drawings back, for tests.
import test_tabs { BrowserTab, css }
import ./motion/vector { Vector, rounded }

pub fn number(text: Str?) -> F64 { (text else "").to_float() else panic("that isn't a number") }

pub fn exact_corners(tab: BrowserTab, selector: Str) -> List<Vector> {
  points = tab.attribute(css(selector), "points") else panic("that isn't a polygon")
  points.words()
    .list()
    .map(word => Vector { x: number(word.cut(',').0), y: number(word.cut(',').1) })
}

pub fn corners(tab: BrowserTab, selector: Str) -> List<(Int, Int)> {
  exact_corners(tab, selector).map(corner => (rounded(corner.x), rounded(corner.y)))
}
