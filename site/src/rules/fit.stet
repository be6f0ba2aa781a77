// The verdict on a fit, which is an outline that the player has filled before their chain is whole.
import ./board { Board }
import ./chain { Chain, Hinge, is_shut, joins_all_is_whole, piece_numbers }
import ./dissection { Dissection, closes_into, lying_in_closes }
import ./grid { Grid, Placement }
import ./polygon { Polygon, is_covered_once, is_tiling }
import ./solver

pub type Verdict = can_be_hinged | nearly(Remedy) | cannot_be_hinged

// The pieces to turn or swap, and every way to lay the pattern that changes just those and can be
// hinged. A way is in the puzzle's coordinates, as `closing_of` gives them.
pub data Remedy { pieces: List<Int>, ways: List<List<Placement>> }

pub fn judge(board: Board, puzzle: Dissection) -> Verdict? {
  require board.is_for(puzzle)
  claim (result is not none) == is_fit(board)
  claim (result is some(:can_be_hinged)) == (hinged(board, puzzle) is not none)
  claim if result is some(:nearly(remedy)) {
    any answer: Dissection {
      is_mended_by(puzzle, closing_of(board, puzzle), remedy.pieces, answer)
    }
  }

  if not is_fit(board) { return none }
  if hinged(board, puzzle) is not none { return Verdict.can_be_hinged }
  Verdict.nearly(
    smallest_remedy(puzzle, closing_of(board, puzzle)) else return Verdict.cannot_be_hinged
  )
}

fn is_fit(board: Board) -> Bool {
  claim result
    == (not board.chain.is_whole()
      and every piece in 0..board.chain.pieces.size { board.fitted_pieces().has(piece) })

  fitted = board.fitted_pieces()
  not board.chain.is_whole() and piece_numbers(board.chain.pieces.size).all(it => fitted.has(it))
}

// The answer that has the player's fit and all of their hinges, if the fit can be hinged.
pub fn hinged(board: Board, puzzle: Dissection) -> Dissection? {
  require board.is_for(puzzle)
  spec closing = closing_of(board, puzzle)
  claim if result is some(answer) {
    is_fit(board)
      and answer.chain.extends(board.chain)
      and answer.is_made_of(answer.chain, puzzle.first, puzzle.second)
      and answer.closing == closing
  }

  // Each of its hinges has a ring.
  claim if result is some(answer) {
    every hinge in answer.chain.hinges { board.is_match(hinge) }
  }

  // It finds an answer whenever the matches link all the pieces of an exact fit.
  claim every other: Chain {
    if is_fit(board)
        and is_covered_once(board.chain.laid(closing), puzzle.second.outline)
        and other.pieces == board.chain.pieces
        and other.grid == board.chain.grid
        and other.is_whole()
        and every hinge in other.hinges { board.is_match(hinge) } {
      result is not none
    }
  }

  if not is_fit(board) { return none }
  puzzle.answer_from_places(board.chain, closing_of(board, puzzle))
}

// Nobody is left stuck with a fit that can be hinged. Whichever rings they chose, once every ring
// is pinned or refused, their chain is whole and closes into the second figure.
pub proof fn rings_lead_to_a_solve(
  before: Board,
  after: Board,
  puzzle: Dissection,
  shapes: List<Polygon>,
) {
  require before.is_for(puzzle) and after.is_for(puzzle) and after.placements == before.placements
  require hinged(before, puzzle) is not none
  require every hinge: Hinge {
    if before.is_match(hinge) {
      after.chain.handles[hinge.first] == after.chain.handles[hinge.second]
    }
  }

  require after.chain.lays(closing_of(before, puzzle), shapes)

  spec turns = after.placements.map(placement => placement.turn)
  claim after.chain.is_whole()
  claim if is_tiling(shapes, puzzle.second.outline) {
    closes_into(after.chain, turns, puzzle.second.outline)
  }

  if hinged(before, puzzle) is some(answer) { joins_all_is_whole(after.chain, answer.chain) }
  lying_in_closes(after.chain, closing_of(before, puzzle), turns, shapes, puzzle.second.outline)
}

// Where the pieces would be, if the outline were where the puzzle has it.
pub fn closing_of(board: Board, puzzle: Dissection) -> List<Placement> {
  claim result.size == board.placements.size
  claim every hinge: Hinge {
    if hinge.second < result.size {
      is_shut(board.chain.grid, hinge, result) == is_shut(board.chain.grid, hinge, board.placements)
    }
  }

  back = board.outline_shift(puzzle).negated()
  board.placements.map(placement => placement.slid(back))
}

// Of the answers that have the same cut lines, it goes by one in which the fewest pieces differ.
fn smallest_remedy(puzzle: Dissection, closing: [Placement]) -> Remedy? {
  require closing.size == puzzle.closing.size
  claim if result is some(remedy) {
    any answer: Dissection { is_mended_by(puzzle, closing, remedy.pieces, answer) }
  }

  bare = puzzle.chain.without_hinges()
  ways = solver.closings_on(bare.laid(closing), bare)
    .map(way => (changed_pieces(bare.grid, closing, way), way))
  for (_, way) in ways.sorted_by(it => it.0.size) {
    answer = puzzle.answer_from_places(bare, way) else continue
    pieces = changed_pieces(bare.grid, closing, answer.closing)
    prove is_mended_by(puzzle, closing, pieces, answer)
    return Remedy { pieces, ways: ways.filter(it => it.0 == pieces).map(it => it.1) }
  }

  none
}

fn changed_pieces(grid: Grid, before: [Placement], after: [Placement]) -> List<Int> {
  piece_numbers(before.size).filter(piece => {
    before[piece].shift != after[piece].shift
      or grid.steps_between(before[piece].turn, after[piece].turn) != 0
  })
}

// Whether it's an answer to the puzzle, in which just these pieces lie differently.
spec fn is_mended_by(
  puzzle: Dissection,
  closing: [Placement],
  pieces: [Int],
  answer: Dissection,
) -> Bool {
  answer.chain.pieces == puzzle.chain.pieces
    and answer.is_made_of(answer.chain, puzzle.first, puzzle.second)
    and answer.closing.size == closing.size
    and every piece, placement in answer.closing {
      pieces.has(piece)
        != (placement.shift == closing[piece].shift
          and puzzle.chain.grid.is_same_turn(placement.turn, closing[piece].turn))
    }
}
