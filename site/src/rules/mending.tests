import random
import ./answer_model { every_answer }
import ./fit { closing_of }
import ./fit_model { board_with, every_fit, fits_with, pattern_of }
import ./puzzles { Code }
import ./samples { every_kind, hardest_fit }

// Classic is off the grid, and has no two pieces alike. In the last three, hinges are often in the
// way.
const codes: List<Code> =
  every_kind[1..].list() + [:fresh(7, 227120), :fresh(3, 5), :fresh(5, 5), :fresh(6, 5)]

// Takes out each hinge that's asked for, and gives how many that was.
fn mend_at_last(edit board: Board, puzzle: Dissection) -> Int {
  var taken_out = 0
  loop {
    match mend(board, puzzle) else panic("the fit can't be mended") {
      :moved(mended) => {
        board = mended
        return taken_out
      }
      :blocked(hinge) => board.toggle(hinge)
    }

    taken_out += 1
  }
}

test "mending agrees with a plain list of every answer, and costs as few hinges as will do" {
  set_time_limit(240s)
  puzzle = codes[each(0..codes.size)].build()
  answers = every_answer(puzzle).map(answer => answer.closing)
  var rng = random.new(1)
  for fit in rng.sample(every_fit(puzzle), 30) {
    var board = board_with(puzzle, fit)
    for hinge in rng.sample(board.matches(), rng.below(fit.size - 1)) {
      board.toggle(hinge) catch :already_joined { continue }
    }

    some(:nearly(remedy)) = judge(board, puzzle) else {
      expect mend(board, puzzle) is none
      continue
    }

    ways = answers.filter(way => {
      pattern_of(puzzle.chain.laid(way)) == pattern_of(puzzle.chain.laid(fit))
        and List
          .filled_by(fit.size, it => it)
          .all(it => remedy.pieces.has(it) or way[it] == fit[it])
    })

    hinges = copy board.chain.hinges
    fewest = ways.map(way => hinges.count(hinge => puzzle.chain.would_tear(hinge, way))).min()
    expect fewest == mend_at_last(edit board, puzzle)
    expect fewest == hinges.size - board.chain.hinges.size
    expect ways.has(closing_of(board, puzzle))
  }
}

test "a piece that has been turned right round isn't named, and keeps its placement" {
  puzzle = Code.fresh(3, 0).build()
  var fit = copy fits_with(puzzle, [0, 0, 0])[0]
  (fit[1].turn, fit[2].turn) = (6, -12)
  var board = board_with(puzzle, fit)
  expect mend_at_last(edit board, puzzle) == 0
  expect board.placements.map(it => it.turn) == [3, 6, -12]
}

test "the fit that's hardest to judge is mended in good time" {
  set_time_limit(30s)
  (puzzle, fit) = hardest_fit()
  expect mend(board_with(puzzle, fit), puzzle) is some(:moved(_))
}
