// Why a whole chain's angles decide its shape.
part of chain

// If every piece is turned by the same amount, and no pin parts, then they've all moved as one.
pub proof fn moves_as_one(
  chain: Chain,
  way: Placement,
  before: [Placement],
  after: [Placement],
  shapes: [Polygon],
  moved: [Polygon],
) {
  require chain.is_whole() and chain.holds(before) and chain.holds(after)
  require chain.lays(before, shapes) and chain.lays(after, moved)
  require before[0].shift == Point {} and after[0].shift == way.shift
  require every piece, placement in after {
    chain.grid.is_same_turn(placement.turn, before[piece].turn + way.turn)
  }

  claim lays_as_one(chain.grid, shapes, way, moved)

  // The first piece goes that way, and each hinge takes its neighbor along.
  grid = chain.grid
  goes_along = range_list(0, after.size).map(
    piece => (after[piece].shift.x, after[piece].shift.y) == grid.landing(before[piece].shift, way)
  )
  prove every hinge in chain.hinges { goes_along[hinge.first] == goes_along[hinge.second] } by {
    if chain.pieces[hinge.first].find(hinge.at) is some(corner) {
      moves_combine(
        grid,
        before[hinge.first],
        way,
        after[hinge.first],
        hinge.at,
        shapes[hinge.first][corner],
      )
      moves_combine(
        grid,
        before[hinge.second],
        way,
        after[hinge.second],
        hinge.at,
        shapes[hinge.first][corner],
      )
    }
  }

  prove breaks_none(goes_along, chain.hinges) and goes_along[0]
  prove every piece in 0..after.size {
    every i in 0..shapes[piece].size {
      (moved[piece][i].x, moved[piece][i].y) == grid.landing(shapes[piece][i], way)
    }
  } by {
    moves_combine(grid, before[piece], way, after[piece], chain.pieces[piece][i], shapes[piece][i])
  }
}
