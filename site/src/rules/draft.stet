// An unfinished board as it's saved. It has only what the player did, and the puzzle has the rest.
import json { Json }
import ./board { Board, Mark }
import ./chain { Hinge, pinned }
import ./dissection { Dissection }
import ./grid { Placement, Point }
import ./polygon { slid }

// Nobody moves a piece this far, and products of such numbers can't overflow.
const farthest = 100_000_000

pub type Draft {
  hinges: List<Hinge>,
  placements: List<Placement>,
  // How far the outline was from where the puzzle has it, which depends on the window.
  outline_shift: Point,
  traces: List<Mark>,
}

pub Draft is Json { is_saved = true }

pub fn Draft.new(board: Board, puzzle: Dissection) -> Draft {
  Draft {
    hinges: board.chain.hinges,
    placements: board.placements,
    outline_shift: board.outline_shift(puzzle),
    traces: board.traces,
  }
}

// What's saved may have been damaged, so it's checked against the puzzle.
pub fn Draft.restore(self, puzzle: Dissection) -> Board? {
  claim if result is some(board) {
    board.chain.pieces == puzzle.chain.pieces
      and board.chain.grid == puzzle.chain.grid
      and board.chain.hinges == @hinges
      and board.traces == @traces
      and if board.chain.holds(@placements) { board.placements == @placements }
  }

  if not @is_sane(puzzle) { return none }
  chain = pinned(puzzle.chain.grid, puzzle.chain.pieces, @hinges) catch _ { return none }
  var board = Board(chain, slid(puzzle.second.outline, @outline_shift), traces: @traces)
  board.move_to(@placements)

  // A closed chain ends the game, so it's never a draft.
  if board.answer(puzzle) is not none { return none }
  board
}

fn Draft.is_sane(self, puzzle: Dissection) -> Bool {
  count = puzzle.chain.pieces.size
  points = [@outline_shift] + @placements.map(it => it.shift) + @traces.flat_map(it => it.corners)
  numbers = points.map(it => it.x) + points.map(it => it.y) + @placements.map(it => it.turn)
  @placements.size == count
    and @traces.all(trace => 0 <= trace.piece < count)
    and Set.of(@traces.map(trace => trace.piece)).size == @traces.size
    and numbers.all(number => -farthest <= number <= farthest)
}
