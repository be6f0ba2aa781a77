// Doing what the verdict says, for a fit that can nearly be hinged.
import ./board { Board }
import ./chain { Hinge }
import ./dissection { Dissection }
import ./fit { hinged, judge }
import ./polygon { Polygon, has_same_ground, is_covered_once }

// The mended board, or else one of the player's hinges that has to come out first.
pub type Mending = moved(Board) | blocked(Hinge)

// Turns and swaps the pieces that the verdict names, in a way that tears none of the hinges.
pub fn mend(board: Board, puzzle: Dissection) -> Mending? {
  require board.is_for(puzzle)
  claim (result is not none) == (judge(board, puzzle) is some(:nearly(_)))
  claim if result is some(:blocked(hinge)) { board.chain.hinges.has(hinge) }

  // It pins and unpins nothing.
  claim if result is some(:moved(mended)) {
    mended.chain == board.chain
      and mended.outline == board.outline
      and mended.traces == board.traces
  }

  claim if result is some(:moved(mended)) {
    judge(mended, puzzle) is some(:can_be_hinged)
      and has_same_cuts(mended.chain.laid(mended.placements), board.chain.laid(board.placements))
  }

  // It moves no piece that the verdict didn't name.
  claim if result is some(:moved(mended)) and judge(board, puzzle) is some(:nearly(remedy)) {
    every piece, placement in board.placements {
      remedy.pieces.has(piece) or mended.placements[piece] == placement
    }
  }

  some(:nearly(remedy)) = judge(board, puzzle) else return none
  way = remedy.ways.min_by(it => board.chain.torn_hinges(it).size) else panic("a remedy has no way")
  shift = board.outline_shift(puzzle)
  wanted = List.filled_by(board.placements.size, piece => if remedy.pieces.has(piece) {
    way[piece].slid(shift)
  } else {
    board.placements[piece]
  })

  if board.chain.torn_hinges(wanted).first() is some(hinge) { return Mending.blocked(hinge) }
  var mended = board
  mended.move_to(wanted)

  // The search that lists the ways isn't proved. So the new fit is checked on every press, and the
  // claims that it can be hinged and has the same cut lines rest on that.
  (before, after) = (board.chain.laid(board.placements), mended.chain.laid(mended.placements))
  if hinged(mended, puzzle) is none or not has_same_cuts(after, before) {
    panic("the search gave a way that doesn't mend the fit")
  }

  Mending.moved(mended)
}

// Whether each shape covers just the same ground as one of the others, and the other way round.
fn has_same_cuts(shapes: [Polygon], others: [Polygon]) -> Bool {
  claim result
    == ((every shape in shapes {
      any other in others { is_covered_once([shape], other) }
    })
      and every other in others {
        any shape in shapes { is_covered_once([shape], other) }
      })

  shapes.all(shape => others.any(other => has_same_ground(shape, other)))
    and others.all(other => shapes.any(shape => has_same_ground(shape, other)))
}
