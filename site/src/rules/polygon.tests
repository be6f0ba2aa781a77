import ./areas { double_area }
import ./figures { facing_back, families }
import ./puzzles { Code, fewest_pieces, most_pieces }

const square = sketch("00 20 22 02")

test "a polygon covers what's inside it, and not its notches" {
  crown = sketch("00 11 20 22 02")
  expect double_area(crown) == 6 * cell_side * cell_side
  expect covers(crown, Point { x: 100, y: 150 })
  expect covers(crown, Point { x: 50, y: 100 })
  expect not covers(crown, Point { x: 100, y: 50 })
  expect not covers(crown, Point { x: -50, y: 100 })
}

test "pieces fill an outline even where a corner meets the middle of a side" {
  expect fills([sketch("00 20 02"), sketch("20 22 11"), sketch("11 22 02")], square)
}

test "a gap, an overlap or an overhang doesn't fill" {
  left = sketch("00 10 12 02")
  expect not fills([], square)
  expect not fills([left], square)
  expect not fills([left, square], square)

  // These have the right area.
  expect not fills([left, left], square)
  expect not fills([left, sketch("00 20 21 01")], square)
  expect not fills([left, sketch("11 21 23 13")], square)
}

test "a shape has the same ground from any of its corners, and not once it has moved or shrunk" {
  expect has_same_ground(sketch("22 02 00 20"), square)
  expect not has_same_ground(sketch("10 30 32 12"), square)
  expect not has_same_ground(sketch("00 20 02"), square)
}

// One of the 18 dominoes that start in a board of 3 by 3, and the two cells that it covers.
fn domino(number: Int) -> (Polygon, List<(Int, Int)>) {
  (x, y) = (number % 3, number / 3 % 3)
  (right, bottom) = if number < 9 { (x + 2, y + 1) } else { (x + 1, y + 2) }
  (sketch("{x}{y} {right}{y} {right}{bottom} {x}{bottom}"), [(x, y), (right - 1, bottom - 1)])
}

test "filling agrees with counting cells, however three dominoes are laid" {
  for number in 0..18 * 18 * 18 {
    laid = [domino(number % 18), domino(number / 18 % 18), domino(number / 324)]
    covered = laid.flat_map(it => it.1).sorted()
    is_tiling = covered == [(0, 0), (0, 1), (1, 0), (1, 1), (2, 0), (2, 1)]
    expect fills(laid.map(it => it.0), sketch("00 30 32 02")) == is_tiling
  }
}

test "a shape can be turned into its outline, but not into its mirror image" {
  boot = sketch("00 10 12 22 23 03")
  expect way_into(:square, [boot], sketch("51 81 82 62 63 53"))
    == Placement { turn: 1, shift: Point { x: 800, y: 100 } }
  expect way_into(:square, [boot], sketch("10 20 23 03 02 12")) is none
}

fn lies_on(point: Point, side: Edge) -> Bool {
  (a, b) = (side.from.minus(point), side.to.minus(point))
  twist(side.from, side.to, point) == 0 and a.x * b.x + a.y * b.y <= 0
}

fn straddles(side: Edge, line: Edge) -> Bool {
  twist(line.from, line.to, side.from) * twist(line.from, line.to, side.to) < 0
}

// The proofs count windings, which are layers only for shapes like this.
fn is_simple_and_clockwise(shape: [Point]) -> Bool {
  // So the claims that an answer is accepted do apply to such shapes.
  tested claim if result { is_clockwise(shape) }

  sides = edges(shape)
  double_area(shape) > 0
    and shape.all(corner => sides.count(side => lies_on(corner, side)) == 2)
    and not sides.any(a => sides.any(b => straddles(a, b) and straddles(b, a)))
}

test "a shape that's backward, crossed, pinched or whiskered isn't simple and clockwise" {
  corners = each("00 02 22 20", "00 40 13 33", "00 40 44 20 04", "01 11 10 11 21 22 02")
  expect not is_simple_and_clockwise(sketch(corners))
}

test "every figure is simple and clockwise, whichever way it faces" {
  for family in families {
    for figure in family.figures {
      expect is_simple_and_clockwise(figure.outline)
      expect is_simple_and_clockwise(facing_back(family.grid, figure).outline)
    }
  }
}

test "a puzzle's shapes are simple and clockwise, however they're turned" {
  set_time_limit(120s)
  piece_count = each(fewest_pieces..=most_pieces)
  for code in List.filled_by(12, seed => Code.fresh(piece_count, seed)) + [Code.classic] {
    puzzle = code.build()
    grid = puzzle.chain.grid
    for shape in puzzle.chain.pieces + [puzzle.first.outline, puzzle.second.outline] {
      for turn in 0..grid.steps {
        expect is_simple_and_clockwise(grid.place_all(shape, Placement { turn }))
      }
    }
  }
}
