import random
import ./answer_model { every_answer, has_all, sample_chains }
import ./fit_model { board_with }
import ./puzzles { Code }
import ./room
import ./samples { every_kind, random_chain }

// The chain in the first figure, where there's no fit for a hint to follow.
fn at_home(chain: Chain, puzzle: Dissection) -> Board { Board(chain, puzzle.second.outline) }

test "following the hints mends any hinges, and leaves good ones alone" {
  set_time_limit(120s)
  puzzle = every_kind[each(0..every_kind.size)].build()
  for seed in 0..8 {
    var chain = random_chain(puzzle, puzzle.chain.possible_hinges(), seed)
    var guide = Guide(puzzle)
    for _ in 0..3 * chain.pieces.size {
      hint = guide.hint(at_home(chain, puzzle))
      if hint.outlook == :can_close { expect hint.clue is not :unpin(_) }
      if hint.outlook == :can_close and chain.is_whole() { expect hint.clue is :place(_) | :swing }
      if hint.clue is :unpin(hinge) { chain.unpin(hinge) }
      if hint.clue is :pin(hinge) { chain.pin(hinge) }
    }

    expect guide.hint(at_home(chain, puzzle)) == Hint { outlook: :can_close, clue: :swing }
    expect guide.solution.chain.hinges == chain.hinges
  }
}

test "hints follow hinges that work only with the pieces in other places than the puzzle's own" {
  set_time_limit(120s)
  (seed, chain_seed) = each((8, 0), (24, 13), (29, 23))
  puzzle = Code.fresh(7, seed).build()
  chain = random_chain(puzzle, puzzle.chain.possible_hinges(), chain_seed)
  expect puzzle.answer_from_turns(chain, puzzle.turns()) is none
  var guide = Guide(puzzle)
  expect guide.hint(at_home(chain, puzzle)).outlook == :can_close and guide.solution.chain == chain
}

// Besides one of each kind, some whose answers put the pieces in many different places.
const codes: List<Code> = every_kind + [:fresh(3, 0), :fresh(7, 227120), :fresh(7, 0)]

test "a hint's outlook is true of any hinges, and it follows them if some answer has them all" {
  set_time_limit(240s)
  puzzle = codes[each(0..codes.size)].build()
  answers = every_answer(puzzle)
  var guide = Guide(puzzle)
  for chain in sample_chains(puzzle, answers) {
    can_close = answers.any(answer => has_all(answer, chain))
    hint = guide.hint(at_home(chain, puzzle))
    expect (hint.outlook == :can_close) == (can_close and not chain.hinges.is_empty())
    expect (hint.outlook == :cannot_close) == not can_close
    if can_close {
      expect has_all(guide.solution, chain) and hint.clue is not :unpin(_)
    }
  }
}

// How many of these first pieces cover other points in one answer than in the other.
fn moved_between(one: Dissection, other: Dissection, first_pieces: Int) -> Int {
  (before, after) = (one.chain.laid(one.closing), other.chain.laid(other.closing))
  List
    .filled_by(first_pieces, piece => piece)
    .count(it => room.samples(before[it]) != room.samples(after[it]))
}

test "a hint moves as few of the places already shown as it can, and says if it moved any" {
  set_time_limit(240s)
  puzzle = codes[each(0..codes.size)].build()
  answers = every_answer(puzzle)
  chains = sample_chains(puzzle, answers)
  var showing = Guide(puzzle)
  for shown in 0..=puzzle.chain.pieces.size {
    for chain in chains {
      var guide = copy showing
      hint = guide.hint(at_home(chain, puzzle))
      choices = answers.filter(answer => has_all(answer, chain))
      fewest = choices.map(answer => moved_between(puzzle, answer, shown)).min() else 0
      expect moved_between(puzzle, guide.solution, shown) == fewest
      expect hint.has_moved_places == (fewest > 0)
    }

    _ = showing.hint(at_home(puzzle.chain, puzzle))
  }
}

// A search that lays small pieces early takes hundreds of times as long on these.
test "the puzzles that are hardest to search get a hint for one hinge in good time" {
  set_time_limit(30s)
  puzzle = Code.fresh(7, each(63, 77, 126, 2281)).build()
  bare = puzzle.chain.without_hinges()
  hinge = bare.possible_hinges().last_where(it => bare.would_tear(it, puzzle.closing))
    else panic("every hinge works")
  var guide = Guide(puzzle)
  expect guide.hint(at_home(bare.joined_by([hinge]), puzzle)).outlook != :no_hinges
}

test "from any hinges, doing as each hint says ends in an answer, and takes out none that work" {
  set_time_limit(240s)
  puzzle = codes[each(0..codes.size)].build()
  answers = every_answer(puzzle)
  for start in sample_chains(puzzle, answers) {
    var chain = copy start, guide = Guide(puzzle)
    for _ in 0..3 * chain.pieces.size {
      match guide.hint(at_home(chain, puzzle)).clue {
        :unpin(hinge) => {
          expect not answers.any(answer => has_all(answer, chain))
          chain.unpin(hinge)
        }
        :pin(hinge) => chain.pin(hinge)
        else => {}
      }
    }

    expect guide.hint(at_home(chain, puzzle)) == Hint { outlook: :can_close, clue: :swing }
    var board = at_home(chain, puzzle)
    board.move_to(guide.solution.closing)
    expect board.answer(puzzle) is not none
  }
}

test "hints lead from any fit that can be hinged to its solve, and move just the places shown" {
  set_time_limit(240s)
  puzzle = codes[each(0..codes.size)].build()
  answers = every_answer(puzzle)
  var showing = Guide(puzzle), rng = random.new(1)
  for shown in 0..=puzzle.chain.pieces.size {
    for answer in rng.sample(answers, 3) {
      var board = board_with(puzzle, answer.closing), guide = copy showing
      has_moved_places = moved_between(puzzle, answer, shown) > 0
      for pinned in 0..puzzle.chain.hinges.size {
        hint = guide.hint(board)
        expect hint.basis == :fit
        expect hint.outlook == if pinned == 0 { Outlook.no_hinges } else { Outlook.can_close }
        expect hint.has_moved_places == (has_moved_places and pinned == 0)
        expect guide.pieces_shown == shown and guide.solution.closing == answer.closing
        :pin(hinge) = hint.clue else panic("the hint isn't to pin")
        expect board.matches().has(hinge)
        board.toggle(hinge)
      }

      expect board.answer(puzzle)?.closing == answer.closing
    }

    _ = showing.hint(at_home(puzzle.chain, puzzle))
  }
}
