import random
import ./chain { Refusal }
import ./fit_model { board_with, every_fit }
import ./polygon { sketch }
import ./puzzles { Code }

const top = Hinge { first: 0, second: 1, at: Point { x: 100 } }
const far_right = Placement { shift: Point { x: 500 } }

// Two squares side by side, and an outline in which they're one above the other.
fn dominoes() -> Board {
  Board(Chain(:square, [sketch("00 10 11 01"), sketch("10 20 21 11")]), sketch("50 60 62 52"))
}

test "hinges can't be reached while one of their pieces is away" {
  var board = dominoes()
  expect board.reachable_hinges().size == 2
  board.move_to([far_right, Placement {}])
  expect board.reachable_hinges().is_empty() and not board.is_all_home()
  board.move_to([Placement { turn: -4 }, Placement {}])
  expect board.reachable_hinges().size == 2 and board.is_all_home()
}

test "only one of two overlapping pieces fits, and it leaves a trace when it goes home" {
  var board = dominoes()
  board.toggle(top)
  board.move_to([far_right, Placement { turn: 1 }])
  upper = Mark { piece: 0, corners: sketch("50 60 61 51") }
  expect board.fitted() == [upper]
  board.bring_home()
  board.bring_home()
  expect board.is_all_home() and board.traces == [upper] and board.chain.hinges == [top]
}

test "the outline takes what's in it when it moves" {
  var board = dominoes()
  board.move_to([far_right, Placement {}])
  board.bring_home()
  board.move_to([far_right, Placement {}])
  board.move_outline(Point { x: -500, y: 500 })
  expect board.fitted() == [Mark { piece: 0, corners: sketch("05 15 16 06") }]
  expect board.traces == board.fitted() and board.is_home(1)
}

// Follows the hinges themselves, and knows nothing of handles.
fn is_linked(hinges: [Hinge], from: Int, to: Int) -> Bool {
  var reached = Set.of([from])
  for _ in hinges {
    for hinge in hinges {
      if reached.has(hinge.first) { reached.add(hinge.second) }
      if reached.has(hinge.second) { reached.add(hinge.first) }
    }
  }

  reached.has(to)
}

test "hinges go in and out as they do in a plain list" {
  set_time_limit(120s)
  puzzle = each(Code.fresh(7, 5), Code.fresh(7, 123)).build()
  choices = puzzle.chain.possible_hinges()
  var board = Board(puzzle.chain, puzzle.second.outline), model = copy puzzle.chain.hinges
  var rng = random.new(1)
  for _ in 0..1000 {
    hinge = choices[rng.below(choices.size)]
    if model.find(hinge) is some(i) {
      model.remove(i)
      board.toggle(hinge)
    } else if is_linked(model, hinge.first, hinge.second) {
      expect board.toggle(hinge) fails Refusal.already_joined
    } else {
      model.push(hinge)
      board.toggle(hinge)
    }

    expect board.chain.hinges == model and board.is_all_home()
  }
}

test "pieces match only while both are in the outline, at corners that meet in both figures" {
  var board = dominoes()
  expect board.matches().is_empty()

  // The second square is swung round their top corner, which puts it above the first.
  lower = Placement { shift: Point { x: 500, y: 100 } }
  upper = Placement { turn: 2, shift: Point { x: 700, y: 100 } }
  board.move_to([lower, upper])
  expect board.matches() == [top] and board.locate(top) == Point { x: 600, y: 100 }

  // Their corners touch, but they aren't the ones that touch at home.
  board.move_to([lower, Placement { shift: Point { x: 400 } }])
  expect board.fitted().size == 2 and board.matches().is_empty()

  // The right corners touch, but the second square is outside, and then on top of the first.
  for other in [lower, Placement { turn: 1, shift: Point { x: 600 } }] {
    board.move_to([lower, other])
    expect board.chain.shut_hinges(board.placements).has(top) and board.matches().is_empty()
  }
}

test "a loose piece that lies on a hanging one counts in its place, so their match is lost" {
  squares = ["00 10 11 01", "10 20 21 11", "20 30 31 21"].map(corners => sketch(corners))
  var board = Board(Chain(:square, squares), sketch("50 80 81 51"))
  pile = [far_right, far_right, Placement { shift: Point { x: 400 } }]
  board.move_to(pile)
  expect board.fitted_pieces() == [0, 1] and board.matches().has(top)
  board.toggle(top)
  expect board.placements == pile and board.fitted_pieces() == [0, 2] and board.matches().is_empty()
  board.move_to([far_right, far_right, far_right])
  expect board.matches().has(top)
}

// Compares the corners as they lie with the corners at home, and knows nothing of hinges.
fn meetings(board: Board) -> List<(Hinge, Point)> {
  var found = List<(Hinge, Point)>()
  marks = board.fitted()
  for one in marks {
    for other in marks.filter(it => it.piece > one.piece) {
      for i, point in one.corners {
        j = other.corners.find(point) else continue
        at = board.chain.pieces[one.piece][i]
        if at == board.chain.pieces[other.piece][j] {
          found.push((Hinge { first: one.piece, second: other.piece, at }, point))
        }
      }
    }
  }

  found
}

test "in any fit, whole or in part, the matches are where corners meet again, and move nothing" {
  set_time_limit(120s)
  puzzle = Code.fresh(each(3..=7), each(0..2)).build()
  var rng = random.new(1)
  for fit in rng.sample(every_fit(puzzle), 12) {
    var board = board_with(puzzle, fit)
    board.move_to(board.placements.map(it => if rng.chance(0.15) { Placement {} } else { it }))
    (placements, matches) = (copy board.placements, board.matches())
    expect Set.of(matches.map(hinge => (hinge, board.locate(hinge)))) == Set.of(meetings(board))
    for hinge in matches + matches {
      board.toggle(hinge) catch :already_joined { continue }
      expect board.placements == placements and board.matches() == matches
    }
  }
}
