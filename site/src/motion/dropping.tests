// Dropping a loose piece on a hole, in either figure.
import json
import ../rules/board { Board }
import ../rules/chain { Chain }
import ../rules/dissection { Dissection }
import ../rules/draft { Draft }
import ../rules/grid { Placement, Point }
import ../rules/polygon { fills, first_corner }
import ../rules/puzzles { Code }
import ../rules/samples { every_kind }
import ./handling { settle }
import ./rig { Rig }
import ./scene { placed_outline }
import ./vector { Vector }

// Each of these has a piece whose sides are all diagonal.
const with_diamonds: List<Code> = [:fresh(5, 848258), :fresh(4, 17), :fresh(4, 58), :fresh(5, 36)]

const aside = Placement { shift: Point { y: -2000 } }
const misses = [(0.0, 0.0), (45.0, 0.0), (-30.0, 35.0), (-20.0, -40.0)]

// The loose pieces, filling the outline or else the first figure.
fn filled(puzzle: Dissection, is_in_outline: Bool) -> Board {
  var board = Board(puzzle.chain.without_hinges(), placed_outline(puzzle, is_tall: false))
  shift = board.outline_shift(puzzle)
  if is_in_outline {
    board.move_to(puzzle.closing.map(placement => placement.slid(shift)))
  }

  board
}

fn with_piece_aside(take board: Board, piece: Int) -> Board {
  var wanted = copy board.placements
  wanted[piece] = aside
  board.move_to(wanted)
  board
}

// Every piece and placement that covers just this ground.
fn ways_to_fill(hole: [Point], chain: Chain) -> List<(Int, Placement)> {
  var ways = List<(Int, Placement)>()
  for piece, corners in chain.pieces {
    for turn in 0..chain.grid.steps {
      top = first_corner(chain.grid.place_all(corners, Placement { turn }))
      way = Placement { turn, shift: first_corner(hole).minus(top) }
      if fills([chain.grid.place_all(corners, way)], hole) { ways.push((piece, way)) }
    }
  }

  ways
}

fn dropped(
  puzzle: Dissection,
  board: Board,
  piece: Int,
  near: Placement,
  miss: (F64, F64),
) -> Board {
  rig = Rig(board.chain)
  var wanted = copy board.placements, after = board
  wanted[piece] = near
  var pose = rig.pose(wanted)
  pose[piece].middle += Vector { x: miss.0, y: miss.1 }
  after.move_to(settle(rig, pose, piece, board, :drag(puzzle.first.outline)))
  after
}

test "a loose piece goes into any hole that it exactly fills, and is saved there" {
  set_time_limit(240s)
  codes = with_diamonds + every_kind
  puzzle = codes[each(0..codes.size)].build()
  full = filled(puzzle, is_in_outline: each(true, false))
  for owner, hole in full.chain.laid(full.placements) {
    for (piece, way) in ways_to_fill(hole, full.chain) {
      // A twin leaves its own place to the hole's owner, or else it's picked up from the hole
      // itself.
      var start = copy full.placements
      if piece != owner {
        twins = ways_to_fill(full.chain.laid(full.placements)[piece], full.chain)
        start[owner] = twins.filter(it => it.0 == owner)[0].1
        start[piece] = way
      }

      var board = full
      board.move_to(start)
      for from in [board, with_piece_aside(board, piece)] {
        for miss in misses {
          after = dropped(puzzle, from, piece, way, miss)
          expect after.placements[piece] == way and after.fitted().size == full.fitted().size
          draft = json.decode<Draft>(json.encode(Draft(after, puzzle)))
          expect draft.restore(puzzle)?.placements == after.placements
        }
      }
    }
  }
}

test "a hole draws in no piece that's dropped nearer to the next cell" {
  puzzle = Code.fresh(5, 848258).build()
  board = filled(puzzle, is_in_outline: true)
  for (piece, way) in ways_to_fill(board.chain.laid(board.placements)[4], board.chain) {
    landed = dropped(puzzle, board, piece, way, each((60.0, 0.0), (0.0, -60.0))).placements[piece]
    expect landed != way and landed.shift.x % 100 == 0 and landed.shift.y % 100 == 0
  }
}
