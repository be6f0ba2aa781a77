import random
import ./answer_model { every_answer }
import ./fit_model { board_with, every_fit, fits_with, pattern_of }
import ./puzzles { Code }
import ./samples { every_kind, hardest_fit }

test "there's a verdict only while all the pieces fit and the chain isn't whole" {
  puzzle = Code.fresh(3, 34).build()
  var board = board_with(puzzle, puzzle.closing)
  expect judge(board, puzzle) is some(:can_be_hinged)
  for hinge in board.matches() { board.toggle(hinge) }
  expect judge(board, puzzle) is none
  board = board_with(puzzle, puzzle.closing)
  board.move_to([board.placements[0], board.placements[1], Placement {}])
  expect judge(board, puzzle) is none
}

test "turning one piece comes before swapping two" {
  puzzle = Code.fresh(3, 0).build()
  board = board_with(puzzle, fits_with(puzzle, [0, 0, 0])[0])
  expect judge(board, puzzle) is some(:nearly(Remedy { pieces: [0], .. }))
}

// For each answer that has these cut lines, the pieces that lie differently in it.
fn ways_to_mend(shapes: [Polygon], answers: [List<Polygon>]) -> List<List<Int>> {
  pattern = pattern_of(shapes)
  answers
    .filter(answer => pattern_of(answer) == pattern)
    .map(answer => List.filled_by(shapes.size, it => it).filter(it => answer[it] != shapes[it]))
}

// Classic is off the grid, and has no two pieces alike.
const codes: List<Code> = every_kind[1..].list() + [:fresh(3, 51), :fresh(4, 23), :fresh(7, 227120)]

test "the verdict agrees with a plain list of every answer, whatever has been pinned" {
  set_time_limit(240s)
  puzzle = codes[each(0..codes.size)].build()
  answers = every_answer(puzzle)
  laid = answers.map(answer => answer.chain.laid(answer.closing))
  var rng = random.new(1)
  for fit in rng.sample(every_fit(puzzle), 60) + rng.sample(answers, 5).map(it => it.closing) {
    ways = ways_to_mend(puzzle.chain.laid(fit), laid)
    fewest = ways.map(way => way.size).min()
    var board = board_with(puzzle, fit)
    for hinge in rng.sample(board.matches(), rng.below(fit.size - 1)) {
      board.toggle(hinge) catch :already_joined { continue }
    }

    match judge(board, puzzle) else panic("a fit has no verdict") {
      :can_be_hinged => {
        answer = hinged(board, puzzle) else panic("the fit has no answer")
        expect fewest == 0 and answer.closing == fit
        expect answer.chain.hinges.starts_with(board.chain.hinges)
      }
      :nearly(Remedy { pieces, .. }) =>
        expect ways.has(pieces) and fewest == pieces.size and fewest != 0
      :cannot_be_hinged => expect ways.is_empty()
    }
  }
}

test "pinning whatever the rings allow, in any order, solves just the fits that can be hinged" {
  set_time_limit(240s)
  puzzle = codes[each(0..codes.size)].build()
  var rng = random.new(1)
  for fit in rng.sample(every_fit(puzzle), 12) + List.filled(6, puzzle.closing) {
    var board = board_with(puzzle, fit)
    can_be_hinged = judge(board, puzzle) is some(:can_be_hinged)
    for hinge in rng.sample(board.matches(), board.matches().size) {
      board.toggle(hinge) catch :already_joined { continue }
      expect (board.answer(puzzle) is not none) == board.chain.is_whole()
    }

    expect board.answer(puzzle)?.closing == if can_be_hinged { some(fit) } else { none }
  }
}

test "the fit that's hardest to judge gets its verdict in good time" {
  set_time_limit(10s)
  (puzzle, fit) = hardest_fit()
  expect judge(board_with(puzzle, fit), puzzle)
    is some(:nearly(Remedy { pieces: [_, _, _, _], .. }))
}
