import ./chain { Hinge, pinned }
import ./classic { triangle_to_square }
import ./grid { Point }
import ./polygon { sketch }

fn is_accepted(hinges: [Hinge], turns: [Int]) -> Bool {
  classic = triangle_to_square()
  chain = pinned(:square, classic.chain.pieces, hinges)
  Dissection.of(chain, classic.first, classic.second, turns) is not none
}

test "any three of the four hinges round Dudeney's triangle are accepted, any way up" {
  var hinges = triangle_to_square().chain.hinges
    + [Hinge { first: 1, second: 3, at: Point { x: 115, y: 392 } }]
  hinges.remove(each(0..4))
  extra = each(-5..5)
  expect is_accepted(hinges, [extra, extra + 2, extra - 2, extra])
}

test "a chain is refused if it's open, short of a hinge or pinned in the wrong place" {
  hinges = triangle_to_square().chain.hinges
  expect not is_accepted(hinges, [0, 0, 0, 0])
  expect not is_accepted(hinges, [0, 2, 2, 1])
  expect not is_accepted(hinges, [0, 2, 2])
  expect not is_accepted(hinges[..2], [0, 2, 2, 0])
  inner = Hinge { first: 2, second: 3, at: Point { x: 243, y: 280 } }
  expect not is_accepted(hinges[..2] + [inner], [0, 2, 2, each(0..4)])
}

test "the pieces have to fill the first figure too" {
  classic = triangle_to_square()
  other = Figure { name: "ramp", outline: sketch("00 44 04") }
  expect Dissection.of(classic.chain, other, classic.second, classic.turns()) is none
}
