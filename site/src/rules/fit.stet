// The verdict on a fit, which is an outline that the player has filled before their chain is whole.
import ./board { Board }
import ./dissection { Dissection }
import ./grid { Placement }
import ./solver

// A fit that can be hinged comes with its answer, and one that nearly can with the pieces to turn
// or swap.
pub type Fit = can_be_hinged(Dissection) | nearly(pieces: List<Int>) | cannot_be_hinged

pub fn judge(board: Board, puzzle: Dissection) -> Fit? {
  require board.chain.pieces == puzzle.chain.pieces

  if not is_fit(board) { return none }
  if hinged(board, puzzle) is some(answer) { return Fit.can_be_hinged(answer) }
  Fit.nearly(fewest_to_change(puzzle, closing_of(board, puzzle)) else return Fit.cannot_be_hinged)
}

fn is_fit(board: Board) -> Bool {
  not board.chain.is_whole() and board.fitted().size == board.chain.pieces.size
}

// The answer that has the player's fit and all of their hinges, if the fit can be hinged.
pub fn hinged(board: Board, puzzle: Dissection) -> Dissection? {
  require board.chain.pieces == puzzle.chain.pieces

  if not is_fit(board) { return none }
  puzzle.refitted(board.chain, closing_of(board, puzzle))
}

// Where the pieces would be, if the outline were where the puzzle has it.
fn closing_of(board: Board, puzzle: Dissection) -> List<Placement> {
  shift = puzzle.second.outline[0].minus(board.outline[0])
  board.placements.map(placement => placement.slid(shift))
}

fn fewest_to_change(puzzle: Dissection, closing: [Placement]) -> List<Int>? {
  parts = puzzle.chain.laid(closing)
  pieces = List.filled_by(parts.size, piece => piece)
  changes = solver.closings_on(parts, puzzle.chain).map(other => {
    laid = puzzle.chain.laid(other)
    pieces.filter(piece => laid[piece] != parts[piece])
  })

  changes.min_by(changed => changed.size)
}
