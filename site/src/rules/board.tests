import random
import ./chain { Refusal }
import ./polygon { sketch }
import ./puzzles { Code }

const top = Hinge { first: 0, second: 1, at: Point { x: 100 } }
const far_right = Placement { shift: Point { x: 500 } }

// Two squares side by side, and an outline in which they're one above the other.
fn dominoes() -> Board {
  Board(Chain(:square, [sketch("00 10 11 01"), sketch("10 20 21 11")]), sketch("50 60 62 52"))
}

test "hinges can't be reached while one of their pieces is away" {
  var board = dominoes()
  expect board.reachable_hinges().size == 2
  board.move_to([far_right, Placement {}])
  expect board.reachable_hinges().is_empty() and not board.is_all_home()
  board.move_to([Placement { turn: -4 }, Placement {}])
  expect board.reachable_hinges().size == 2 and board.is_all_home()
}

test "only one of two overlapping pieces fits, and it leaves a trace when it goes home" {
  var board = dominoes()
  board.toggle(top)
  board.move_to([far_right, Placement { turn: 1 }])
  upper = Mark { piece: 0, corners: sketch("50 60 61 51") }
  expect board.fitted() == [upper]
  board.bring_home()
  board.bring_home()
  expect board.is_all_home() and board.traces == [upper] and board.chain.hinges == [top]
}

test "the outline takes what's in it when it moves" {
  var board = dominoes()
  board.move_to([far_right, Placement {}])
  board.bring_home()
  board.move_to([far_right, Placement {}])
  board.move_outline(Point { x: -500, y: 500 })
  expect board.fitted() == [Mark { piece: 0, corners: sketch("05 15 16 06") }]
  expect board.traces == board.fitted() and board.is_home(1)
}

// Follows the hinges themselves, and knows nothing of handles.
fn is_linked(hinges: [Hinge], from: Int, to: Int) -> Bool {
  var reached = Set.of([from])
  for _ in hinges {
    for hinge in hinges {
      if reached.has(hinge.first) { reached.add(hinge.second) }
      if reached.has(hinge.second) { reached.add(hinge.first) }
    }
  }

  reached.has(to)
}

test "hinges go in and out as they do in a plain list" {
  set_time_limit(120s)
  puzzle = each(Code.fresh(7, 5), Code.fresh(7, 123)).build()
  choices = puzzle.chain.possible_hinges()
  var board = Board(puzzle.chain, puzzle.second.outline), model = copy puzzle.chain.hinges
  var rng = random.new(1)
  for _ in 0..1000 {
    hinge = choices[rng.below(choices.size)]
    if model.find(hinge) is some(i) {
      model.remove(i)
      board.toggle(hinge)
    } else if is_linked(model, hinge.first, hinge.second) {
      expect board.toggle(hinge) fails Refusal.already_joined
    } else {
      model.push(hinge)
      board.toggle(hinge)
    }

    expect board.chain.hinges == model and board.is_all_home()
  }
}
