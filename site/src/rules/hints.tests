import random
import ./puzzles { Code }

test "following the hints mends any hinges, and leaves good ones alone" {
  set_time_limit(120s)
  puzzle = each(Code.classic, Code.fresh(3, 2), Code.fresh(5, 0), Code.fresh(7, 5)).build()
  for seed in 0..8 {
    var rng = random.new(seed), hinges = puzzle.chain.possible_hinges()
    rng.shuffle(edit hinges)
    var chain = Chain(puzzle.chain.grid, puzzle.chain.pieces)
    for hinge in hinges {
      if not chain.are_joined(hinge.first, hinge.second) { chain.pin(hinge) }
    }

    var guide = Guide(puzzle)
    for _ in 0..3 * chain.pieces.size {
      hint = guide.hint(chain)
      if hint.verdict == :can_close { expect hint.clue is :place(_) | :swing }
      if hint.clue is :unpin(hinge) { chain.unpin(hinge) }
      if hint.clue is :pin(hinge) { chain.pin(hinge) }
    }

    expect guide.hint(chain) == Hint { verdict: :can_close, clue: :swing }
    expect guide.solution.chain.hinges == chain.hinges
  }
}
