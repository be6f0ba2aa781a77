import ./answer_model { every_answer, has_all, sample_chains }
import ./chain { pinned }
import ./puzzles { Code }
import ./samples { every_kind, working_chain }

// Every way to join four pieces with three hinges.
fn whole_chains(puzzle: Dissection) -> List<Chain> {
  hinges = puzzle.chain.possible_hinges()
  var chains = List<Chain>()
  for i, a in hinges {
    for j, b in hinges[..i] {
      for c in hinges[..j] {
        chains.push(pinned(puzzle.chain.grid, puzzle.chain.pieces, [a, b, c]) catch _ { continue })
      }
    }
  }

  chains
}

fn closes_by_some_turns(chain: Chain, puzzle: Dissection) -> Bool {
  steps = chain.grid.steps
  all_turns = List.filled_by(steps.pow(3), n => [0, n, n / steps, n / steps / steps])
  all_turns.any(turns => Dissection.of(chain, puzzle.first, puzzle.second, turns) is not none)
}

test "just four of the ways to hinge Dudeney's pieces close into the square" {
  puzzle = Code.classic.build()
  expect whole_chains(puzzle).count(chain => close(chain, puzzle) is not none) == 4
}

test "the solver agrees with trying every turn of every piece" {
  set_time_limit(120s)
  puzzle = Code.fresh(4, each(0..8)).build()
  for chain in whole_chains(puzzle) {
    expect (close(chain, puzzle) is not none) == closes_by_some_turns(chain, puzzle)
  }
}

test "the solver closes any hinges that stay shut in a puzzle's own answer" {
  set_time_limit(120s)
  puzzle = every_kind[each(0..every_kind.size)].build()
  for seed in 0..4 {
    chain = working_chain(puzzle, seed)
    found = close(chain, puzzle)
    expect found?.chain == chain and found?.second == puzzle.second
  }
}

test "the solver finishes an unfinished chain just when some answer has all of its hinges" {
  set_time_limit(240s)
  puzzle = Code.fresh(each(3..=6), each(10..16)).build()
  answers = every_answer(puzzle)
  for chain in sample_chains(puzzle, answers) {
    found = close(chain, puzzle)
    expect (found is not none) == answers.any(answer => has_all(answer, chain))
    if found is some(answer) { expect has_all(answer, chain) }
  }
}
