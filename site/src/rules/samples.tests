// Puzzles for tests that have to cover every size and both grids.
import ./grid { Grid }
import ./puzzles { Code, fewest_pieces, most_pieces }

pub const every_kind: List<Code> = [
  :classic,
  :fresh(3, 2),
  :fresh(3, 7),
  :fresh(4, 1),
  :fresh(4, 6),
  :fresh(5, 6),
  :fresh(5, 0),
  :fresh(6, 3),
  :fresh(6, 2),
  :fresh(7, 3),
  :fresh(7, 5),
]

test "the samples have a puzzle of each size on each grid" {
  set_time_limit(120s)
  chains = every_kind[1..].map(code => code.build().chain)
  for piece_count in fewest_pieces..=most_pieces {
    expect chains.filter(it => it.pieces.size == piece_count).map(it => it.grid) == Grid.all
  }
}
