import ./classic { triangle_to_square }
import ./samples { every_kind }

test "every kind of board comes back as it was saved" {
  set_time_limit(120s)
  puzzle = every_kind[each(0..every_kind.size)].build()
  shift = Point { x: 700, y: -100 }
  var board = Board(puzzle.chain, slid(puzzle.second.outline, shift))
  board.toggle(copy puzzle.chain.hinges[0])
  fitted = puzzle.closing.map(placement => placement.slid(shift))
  board.move_to(fitted)
  board.bring_home()
  board.move_to(fitted)
  expect board.traces.size == fitted.size
  back = json.decode<Draft>(json.encode(Draft(board, puzzle))).restore(puzzle)
    else panic("a draft was dropped")
  expect back.chain.hinges == board.chain.hinges and back.placements == board.placements
  expect back.outline == board.outline and back.traces == board.traces
}

test "a draft that's damaged, or that's already closed, isn't restored" {
  puzzle = triangle_to_square()
  good = Draft(Board(puzzle.chain, puzzle.second.outline), puzzle)
  expect good.restore(puzzle) is not none
  far = Point { x: Int.min_value() }
  trace = Mark { piece: 0, corners: puzzle.chain.pieces[0] }
  damaged = each(
    Draft { ..good, hinges: good.hinges + good.hinges },
    Draft { ..good, hinges: [Hinge { first: 0, second: 4, at: Point {} }] },
    Draft { ..good, placements: good.placements[1..].list() },
    Draft { ..good, placements: List.filled(4, Placement { turn: Int.max_value() }) },
    Draft { ..good, placements: List.filled(4, Placement { shift: far }) },
    Draft { ..good, placements: puzzle.closing },
    Draft { ..good, outline_shift: far },
    Draft { ..good, traces: [trace, trace] },
    Draft { ..good, traces: [Mark { ..trace, piece: 4 }] },
    Draft { ..good, traces: [Mark { ..trace, corners: [far] }] },
  )
  expect damaged.restore(puzzle) is none
}
