import ./samples { every_kind }

test "every kind of solution comes back as it was saved" {
  set_time_limit(120s)
  code = every_kind[each(0..every_kind.size)]
  solution = code.build()
  saved = json.decode<Keepsake>(json.encode(Keepsake(code, solution)))
  (restored_code, restored) = saved.restore() else panic("a solution was dropped")
  expect restored_code == code
  expect restored.first == solution.first and restored.second == solution.second
  expect restored.chain.grid == solution.chain.grid
  expect restored.chain.pieces == solution.chain.pieces
  expect Set.of(restored.chain.hinges) == Set.of(solution.chain.hinges)
  expect restored.closing == solution.closing
}

test "an answer is the same whatever order it was pinned in, but not in another puzzle" {
  solution = Code.classic.build()
  backward = pinned(:square, solution.chain.pieces, solution.chain.hinges.reversed())
  again = solution.rehinged(backward, solution.turns()) else panic("an answer was refused")
  expect Keepsake(:classic, solution).is_same_answer(Keepsake(:classic, again))
  expect not Keepsake(:classic, solution).is_same_answer(Keepsake(:fresh(4, 0), again))
}

test "an answer is the same any way up, and a damaged one is just another answer" {
  good = Keepsake(:classic, Code.classic.build())
  spin = each(-5..5)
  expect good.is_same_answer(Keepsake { ..good, turns: good.turns.map(turn => turn + spin) })
  expect not good.is_same_answer(Keepsake { ..good, turns: [] })
  expect not good.is_same_answer(Keepsake { ..good, turns: [-1, 2, 2, Int.max_value()] })
}

test "a saved solution that breaks a rule isn't restored" {
  good = Keepsake(:classic, Code.classic.build())
  fourth_hinge = Hinge { first: 1, second: 3, at: Point { x: 115, y: 392 } }
  damaged = each(
    Keepsake { ..good, code: "8-1" },
    Keepsake { ..good, pieces: [] },
    Keepsake { ..good, second: Figure { name: "nothing", outline: [] } },
    Keepsake { ..good, hinges: good.hinges[1..].list() },
    Keepsake { ..good, hinges: good.hinges + [fourth_hinge] },
    Keepsake { ..good, turns: [0, 2, 2] },
    Keepsake { ..good, turns: [0, 2, 2, Int.max_value()] },
  )
  expect damaged.restore() is none
}
