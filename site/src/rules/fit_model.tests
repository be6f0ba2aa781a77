// A slow, plain list of the ways to fill an outline with loose pieces, whether or not they can be
// hinged. The verdict and the mending are tested against it, so it shares none of their search.
import ./board { Board }
import ./dissection { Dissection }
import ./grid { Placement, Point, cell_side }
import ./mesh { tiles_in }
import ./polygon { Polygon, bounds, slid }
import ./puzzles { Code }

// A place for one piece, and a bit for each of the outline's tiles that it covers.
type Spot { placement: Placement, tiles: u64 }

// It's only for puzzles that are on the grid, which Classic isn't.
pub fn every_fit(puzzle: Dissection) -> List<List<Placement>> {
  fits_among(puzzle.chain.pieces.map(piece => spots_for(piece, puzzle)), 0)
}

fn spots_for(piece: [Point], puzzle: Dissection) -> List<Spot> {
  (grid, outline) = (puzzle.chain.grid, puzzle.second.outline)
  all_tiles = tiles_in(grid, outline).map(tile => tile.corner_sum())
  (low, high) = bounds(outline)
  var spots = List<Spot>()
  for turn in 0..grid.steps {
    turned = grid.place_all(piece, Placement { turn })
    (near, far) = bounds(turned)
    tiles = tiles_in(grid, turned)
    for column in (low.x - near.x).ceil_div(cell_side)..=(high.x - far.x).floor_div(cell_side) {
      for row in (low.y - near.y).ceil_div(cell_side)..=(high.y - far.y).floor_div(cell_side) {
        shift = Point { x: column * cell_side, y: row * cell_side }
        tripled = shift.plus(shift).plus(shift)
        numbers = tiles.filter_map(tile => all_tiles.find(tile.corner_sum().plus(tripled)))
        if numbers.size < tiles.size { continue }
        spots.push(Spot {
          placement: Placement { turn, shift },
          tiles: numbers.sum(it => u64(1) << it),
        })
      }
    }
  }

  spots
}

fn fits_among(spots: [List<Spot>], taken: u64) -> List<List<Placement>> {
  if spots.is_empty() { return [[]] }
  spots[0].filter(spot => spot.tiles & taken == 0).flat_map(spot => {
    fits_among(spots[1..], taken | spot.tiles).map(rest => [spot.placement] + rest)
  })
}

// The fits in which each piece is turned right by these many steps.
pub fn fits_with(puzzle: Dissection, turns: [Int]) -> List<List<Placement>> {
  every_fit(puzzle).filter(fit => fit.map(placement => placement.turn) == turns)
}

// The loose pieces laid like this, in an outline that's well away from the first figure.
pub fn board_with(puzzle: Dissection, fit: [Placement]) -> Board {
  away = Point { x: 1200, y: -100 }
  var board = Board(puzzle.chain.without_hinges(), slid(puzzle.second.outline, away))
  board.move_to(fit.map(placement => placement.slid(away)))
  board
}

// The cut lines, with nothing to say which piece is where or which way round.
pub fn pattern_of(shapes: [Polygon]) -> List<List<(Int, Int)>> {
  shapes.map(shape => shape.map(corner => (corner.x, corner.y)).sorted()).sorted()
}

test "every fit fills the outline, and the puzzle's own answer is one of them" {
  puzzle = Code.fresh(each(3..=5), each(0..3)).build()
  fits = every_fit(puzzle)
  expect fits.any(fit => puzzle.chain.laid(fit) == puzzle.chain.laid(puzzle.closing))
  for fit in fits { expect board_with(puzzle, fit).fitted().size == fit.size }
}
