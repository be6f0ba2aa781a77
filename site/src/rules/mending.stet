// Doing what the verdict says, for a fit that can nearly be hinged.
import ./board { Board }
import ./chain { Chain, Hinge, is_shut }
import ./dissection { Dissection }
import ./fit { changed_pieces, hinged, judge }
import ./grid { Placement }
import ./polygon { Polygon, fills, is_covered_once }
import ./solver

// The mended board, or else one of the player's hinges that has to come out first.
pub type Mending = moved(Board) | blocked(Hinge)

// Turns and swaps the pieces that the verdict names, in a way that tears none of the hinges.
pub fn mend(board: Board, puzzle: Dissection) -> Mending? {
  require board.is_for(puzzle)
  claim (result is not none) == (judge(board, puzzle) is some(:nearly(_)))
  claim if result is some(:blocked(hinge)) { board.chain.hinges.has(hinge) }

  // It pins and unpins nothing.
  claim if result is some(:moved(mended)) {
    mended.chain == board.chain
      and mended.outline == board.outline
      and mended.traces == board.traces
  }

  claim if result is some(:moved(mended)) {
    judge(mended, puzzle) is some(:can_be_hinged)
      and has_same_cuts(mended.chain.laid(mended.placements), board.chain.laid(board.placements))
  }

  // It moves no piece that the verdict didn't name.
  claim if result is some(:moved(mended)) and judge(board, puzzle) is some(:nearly(named)) {
    every piece, placement in board.placements {
      named.has(piece) or mended.placements[piece] == placement
    }
  }

  some(:nearly(named)) = judge(board, puzzle) else return none
  way = ways_to_lay(named, board).min_by(it => torn_hinges(board.chain, it).size)
    else panic("the verdict named pieces that can't mend the fit")
  wanted = List.filled_by(board.placements.size, piece => if named.has(piece) {
    way[piece]
  } else {
    board.placements[piece]
  })

  if torn_hinges(board.chain, wanted).first() is some(hinge) { return Mending.blocked(hinge) }
  var mended = board
  mended.move_to(wanted)
  if hinged(mended, puzzle) is none
      or not has_same_cuts(
        mended.chain.laid(mended.placements),
        board.chain.laid(board.placements),
      ) {
    panic("the search gave a way that doesn't mend the fit")
  }

  Mending.moved(mended)
}

// The ways to fill the board's pattern that could be hinged, in which just these pieces differ.
fn ways_to_lay(pieces: [Int], board: Board) -> List<List<Placement>> {
  bare = Chain(board.chain.grid, board.chain.pieces)
  solver.closings_on(bare.laid(board.placements), bare)
    .filter(way => changed_pieces(bare.grid, board.placements, way) == pieces)
}

fn torn_hinges(chain: Chain, placements: [Placement]) -> List<Hinge> {
  claim every hinge in result { chain.hinges.has(hinge) }
  claim result.is_empty() == every hinge in chain.hinges { is_shut(chain.grid, hinge, placements) }

  chain.hinges.filter(hinge => chain.would_tear(hinge, placements))
}

// Whether each shape covers just the same ground as one of the others, and the other way round.
fn has_same_cuts(shapes: [Polygon], others: [Polygon]) -> Bool {
  claim result
    == ((every shape in shapes {
      any other in others { is_covered_once([shape], other) }
    })
      and every other in others {
        any shape in shapes { is_covered_once([shape], other) }
      })

  shapes.all(shape => others.any(other => has_same_ground(shape, other)))
    and others.all(other => shapes.any(shape => has_same_ground(shape, other)))
}

fn has_same_ground(shape: Polygon, other: Polygon) -> Bool { fills([shape], other) }
