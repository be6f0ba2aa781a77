import ./areas { double_area }
import ./mesh { tiles_in }
import ./grid { Grid }
import ./polygon { Polygon }

fn tiles_under(grid: Grid, shapes: [Polygon]) -> List<(Int, Int)> {
  sums = shapes.flat_map(shape => tiles_in(grid, shape)).map(tile => tile.corner_sum())
  sums.map(sum => (sum.x, sum.y)).sorted()
}

test "a fresh puzzle covers each tile of two different figures once" {
  set_time_limit(120s)
  piece_count = each(fewest_pieces..=most_pieces)
  puzzle = Code.fresh(piece_count, each(0..12)).build()
  (grid, pieces) = (puzzle.chain.grid, puzzle.chain.pieces)
  expect pieces.size == piece_count and puzzle.first.name != puzzle.second.name
  expect pieces.is_sorted_by(piece => -double_area(piece))
  expect tiles_under(grid, pieces) == tiles_under(grid, [puzzle.first.outline])
  expect tiles_under(grid, puzzle.chain.laid(puzzle.closing))
    == tiles_under(grid, [puzzle.second.outline])
}

test "a code reads back" (code: Code) { expect Code.parse(code.text()) == code }

test "a code that's damaged, or asks for too many or too few pieces, is refused" {
  expect Code.parse(each("", "4", "4-", "4-x", "2-1", "8-1", "-4-1", "4-99999999999999999999"))
    is none
}

test "every family has puzzles of each size that it's used for, so building one ends" {
  set_time_limit(120s)
  family = families[each(0..families.size)]
  var rng = random.new(1)
  for piece_count in family.piece_counts {
    var tries = 1
    while find_puzzle(family, piece_count, edit rng) is none { tries += 1 }
    expect tries <= 20
  }
}
