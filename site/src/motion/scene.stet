// Where the two figures go on the mat.
import ../rules/dissection { Dissection }
import ../rules/grid { Point, cell_side }
import ../rules/polygon { Polygon, slid }
import ./film { Film }
import ./vector { Bounds, Vector, drawn }

const gap = 190.0
const margin = 90.0

// The second figure goes beside the first, or below it if the window is tall.
pub fn placed_outline(puzzle: Dissection, is_tall: Bool) -> Polygon {
  grid = puzzle.chain.grid
  first = Bounds.around(drawn(grid, puzzle.first.outline))
  second = Bounds.around(drawn(grid, puzzle.second.outline))
  apart = (first.extent() + second.extent()) / 2.0
  travel = if is_tall { Vector { y: apart.y + gap } } else { Vector { x: apart.x + gap } }
  slid(puzzle.second.outline, (first.middle() + travel - second.middle()).on_grid(grid, cell_side))
}

pub fn scene_bounds(puzzle: Dissection, outline: [Point]) -> Bounds {
  Bounds.around(drawn(puzzle.chain.grid, puzzle.first.outline + outline), margin: margin)
}

// The solution's film, from the first figure across to the outline.
pub fn film_across(solution: Dissection, outline: [Point]) -> Film {
  from = Bounds.around(drawn(solution.chain.grid, solution.first.outline))
  to = Bounds.around(drawn(solution.chain.grid, outline))
  Film(solution, travel: to.middle() - from.middle())
}
