// Puzzles for tests that have to cover every size and both grids.
import random
import ./chain { Chain, Hinge }
import ./dissection { Dissection }
import ./grid { Grid, Placement, Point }
import ./puzzles { Code, fewest_pieces, most_pieces }

pub const every_kind: List<Code> = [
  :classic,
  :fresh(3, 2),
  :fresh(3, 7),
  :fresh(4, 1),
  :fresh(4, 6),
  :fresh(5, 6),
  :fresh(5, 0),
  :fresh(6, 3),
  :fresh(6, 2),
  :fresh(7, 3),
  :fresh(7, 5),
]

// The fit that's hardest to judge. Five of its pieces are equal squares, so its pattern can be
// filled in 122,880 ways.
pub fn hardest_fit() -> (Dissection, List<Placement>) {
  cells = [(0, 0), (0, 0), (-2, -2), (0, -1), (-1, -1), (-1, 0), (-1, 2)]
  fit = cells.map(((x, y)) => Placement { shift: Point { x: 100 * x, y: 100 * y } })
  (Code.fresh(7, 126).build(), fit)
}

// A whole chain of the puzzle's pieces, with some of these hinges.
pub fn random_chain(puzzle: Dissection, take hinges: List<Hinge>, seed: Int) -> Chain {
  var rng = random.new(seed), chain = puzzle.chain.without_hinges()
  rng.shuffle(edit hinges)
  for hinge in hinges {
    if not chain.are_joined(hinge.first, hinge.second) { chain.pin(hinge) }
  }

  chain
}

// Its hinges are at corners that meet in both figures, so it closes as the puzzle's own chain does.
pub fn working_chain(puzzle: Dissection, seed: Int) -> Chain {
  (grid, closing) = (puzzle.chain.grid, puzzle.closing)
  shut = puzzle.chain.possible_hinges()
    .filter(it => grid.place(it.at, closing[it.first]) == grid.place(it.at, closing[it.second]))
  random_chain(puzzle, shut, seed)
}

test "the samples have a puzzle of each size on each grid" {
  set_time_limit(120s)
  chains = every_kind[1..].map(code => code.build().chain)
  for piece_count in fewest_pieces..=most_pieces {
    expect chains.filter(it => it.pieces.size == piece_count).map(it => it.grid) == Grid.all
  }
}
