import ./polygon { sketch }

// Four squares round the point (100, 100), in reading order.
fn window_panes() -> Chain {
  Chain(:square, ["00 10 11 01", "10 20 21 11", "01 11 12 02", "11 21 22 12"].map(it => sketch(it)))
}

fn hinge_at(first: Int, second: Int, x: Int, y: Int) -> Hinge {
  Hinge { first, second, at: Point { x, y } }
}

test "any two pieces that share a corner can be pinned there" {
  hinges = window_panes().possible_hinges()
  expect hinges.size == 10
  expect hinges.count(hinge => hinge.at == Point { x: 100, y: 100 }) == 6
}

test "a hinge needs a corner of both pieces" {
  var chain = Chain(:square, [sketch("00 20 21 01"), sketch("01 11 12 02")])
  expect chain.pin(hinge_at(0, 1, 100, 100)) fails Refusal.corners_apart
  expect chain.pin(hinge_at(0, 2, 0, 100)) fails Refusal.corners_apart
  chain.pin(hinge_at(0, 1, 0, 100))
  expect chain.is_whole()
}

test "a hinge that would close a ring is refused until another comes out" {
  var chain = window_panes()
  (top, left, right) = (hinge_at(0, 1, 100, 0), hinge_at(0, 2, 0, 100), hinge_at(1, 3, 200, 100))
  for hinge in [top, left, right] { chain.pin(hinge) }
  bottom = hinge_at(2, 3, 100, 200)
  expect chain.pin(bottom) fails Refusal.already_joined
  chain.unpin(top)
  expect chain.hinges == [left, right] and chain.handles == [0, 1, 0, 1]
  chain.pin(bottom)
  expect chain.is_whole()
}

test "a turned piece hangs from its pin" {
  var chain = window_panes()
  chain.pin(hinge_at(0, 1, 100, 0))
  placements = chain.hang([Placement {}, Placement { turn: -1 }, Placement {}, Placement {}])
  expect chain.laid(placements)[1].map(it => (it.x, it.y))
    == [(100, 0), (100, -100), (200, -100), (200, 0)]
}

test "hanging keeps every turn, and each handle's place" (
  choices: List<u8>,
  moves: [(i8, i16, i16); 4],
) {
  var chain = window_panes()
  for choice in choices {
    hinge = chain.possible_hinges()[choice % 10]
    if chain.are_joined(hinge.first, hinge.second) { chain.unpin(hinge) } else { chain.pin(hinge) }
  }

  wanted = moves.map(((turn, x, y)) => Placement { turn, shift: Point { x, y } })
  for piece, placement in chain.hang(wanted) {
    expect placement.turn == wanted[piece].turn
    if chain.handles[piece] == piece { expect placement == wanted[piece] }
  }
}
