import ./answer_model { every_answer }
import ./grid { Placement }
import ./polygon { bounds }
import ./samples { every_kind }

test "every kind of solution comes back as it was saved" {
  set_time_limit(120s)
  code = every_kind[each(0..every_kind.size)]
  solution = code.build()
  saved = json.decode<Keepsake>(json.encode(Keepsake(code, solution)))
  (restored_code, restored) = saved.restore() else panic("a solution was dropped")
  expect restored_code == code
  expect restored.first == solution.first and restored.second == solution.second
  expect restored.chain.grid == solution.chain.grid
  expect restored.chain.pieces == solution.chain.pieces
  expect Set.of(restored.chain.hinges) == Set.of(solution.chain.hinges)
  expect restored.closing == solution.closing
}

test "an answer is the same whatever order it was pinned in, and whatever its address" {
  solution = Code.classic.build()
  backward = pinned(:square, solution.chain.pieces, solution.chain.hinges.reversed())
  again = solution.answer_from_turns(backward, solution.turns()) else panic("an answer was refused")
  expect Keepsake(:classic, solution).is_same_answer(Keepsake(:classic, again))
  expect Keepsake(:classic, solution).is_same_answer(Keepsake(:fresh(4, 0), again))
}

test "an answer is the same any way up, and a damaged one is just another answer" {
  good = Keepsake(:classic, Code.classic.build())
  spin = each(-5..5)
  expect good.is_same_answer(Keepsake { ..good, turns: good.turns.map(turn => turn + spin) })
  expect not good.is_same_answer(Keepsake { ..good, turns: [] })
  expect not good.is_same_answer(Keepsake { ..good, turns: [-1, 2, 2, Int.max_value()] })
}

// The corners of some shapes, measured from the box round them all, and in no special order.
fn picture(shapes: [Polygon]) -> List<List<(Int, Int)>> {
  low = bounds(shapes.flatten()).0
  shapes.map(shape => shape.map(corner => (corner.x - low.x, corner.y - low.y)).sorted())
}

// What a player sees: both figures, the pieces and hinges in the first, and the closed chain.
fn pictures(solution: Dissection) -> List<List<List<(Int, Int)>>> {
  chain = solution.chain
  hinges = chain.hinges.sorted_by(it => (it.first, it.second))
  closed = chain.laid(solution.closing)
  upright = Placement { turn: -solution.closing[0].turn }
  [
    picture([solution.first.outline]),
    picture([solution.second.outline]),
    picture(chain.pieces + hinges.map(it => [it.at].list())),
    [hinges.map(it => (it.first, it.second))],
    picture(closed.map(shape => chain.grid.place_all(shape, upright))),
  ]
}

test "any two answers are the same just when they look the same, whatever their addresses" {
  set_time_limit(240s)
  var answers = List<(Keepsake, List<List<List<(Int, Int)>>>)>()
  for seed in List.filled_by(60, seed => seed) + [164] {
    code = Code.fresh(3, seed)
    for answer in every_answer(code.build()) {
      answers.push((Keepsake(code, answer), pictures(answer)))
    }
  }

  for (keepsake, seen) in answers {
    for (other, other_seen) in answers {
      expect keepsake.is_same_answer(other) == (seen == other_seen)
    }
  }
}

test "a saved solution that breaks a rule isn't restored" {
  good = Keepsake(:classic, Code.classic.build())
  fourth_hinge = Hinge { first: 1, second: 3, at: Point { x: 115, y: 392 } }
  damaged = each(
    Keepsake { ..good, code: "8-1" },
    Keepsake { ..good, pieces: [] },
    Keepsake { ..good, second: Figure { name: "nothing", outline: [] } },
    Keepsake { ..good, hinges: good.hinges[1..].list() },
    Keepsake { ..good, hinges: good.hinges + [fourth_hinge] },
    Keepsake { ..good, turns: [0, 2, 2] },
    Keepsake { ..good, turns: [0, 2, 2, Int.max_value()] },
  )
  expect damaged.restore() is none
}
