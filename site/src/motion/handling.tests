import random
import ../rules/chain { Hinge, pinned }
import ../rules/grid { Point }
import ../rules/polygon { sketch }
import ../rules/puzzles { Code }
import ../rules/samples { every_kind, random_chain }
import ./checks { is_copy, pins_hold, shapes_hold }
import ./springs { Springs }

// Three squares in a row, hinged along the top.
fn train() -> Board {
  hinges = [1, 2].map(i => Hinge { first: i - 1, second: i, at: Point { x: 100 * i } })
  squares = ["00 10 11 01", "10 20 21 11", "20 30 31 21"].map(it => sketch(it))
  Board(pinned(:square, squares, hinges), sketch("80 90 93 83"))
}

// The squares' middles, after one is pulled by its middle.
fn pulled(piece: Int, x: F64, y: F64, firm: [Int] = []) -> List<(Int, Int)> {
  rig = Rig(train().chain)
  var pose = rig.pose(train().placements)
  Grip(pose, piece, pose[piece].middle, firm.list()).pull(rig, edit pose, Vector { x, y })
  pose.map(stance => (rounded(stance.middle.x), rounded(stance.middle.y)))
}

test "the handle carries the whole chain" {
  expect pulled(0, 60.0, 250.0) == [(60, 250), (160, 250), (260, 250)]
}

test "a piece swings on its pin with all that hangs from it, though the pointer strays a little" {
  reach = each(10.0, 50.0, 90.0)
  expect pulled(1, 100.0 + reach, -reach) == [(50, 50), (150, -50), (150, -150)]
}

test "a long pull tows the chain, unless a piece is firm" {
  expect pulled(2, 900.0, -700.0)[0] != (50, 50)
  expect pulled(2, 900.0, -700.0, firm: [0])[0] == (50, 50)
  expect pulled(2, 900.0, -700.0, firm: [1]) == [(50, 50), (150, 50), (250, -50)]
}

test "a dropped chain clicks to the nearest steps and cells" {
  board = train()
  rig = Rig(board.chain)
  var pose = rig.pose(board.placements)
  swing(rig, edit pose, 2, Vector { x: 200.0 }, -1.2)
  slide(rig, edit pose, 2, Vector { x: 130.0, y: -60.0 })
  wanted = settle(rig, pose, 2, board, :step)
  expect wanted[0].shift == Point { x: 100, y: -100 } and wanted.map(it => it.turn) == [0, 0, 3]
}

test "on the triangular grid too, a dropped chain clicks to the nearest place" {
  puzzle = Code.fresh(7, 5).build()
  (rig, board) = (Rig(puzzle.chain), Board(puzzle.chain, puzzle.second.outline))
  var pose = rig.pose(board.placements)

  // Home is 55 away, and the two places in the row above are 59 away.
  slide(rig, edit pose, 0, Vector { y: -55.0 })
  expect settle(rig, pose, 0, board, :step)[0] == Placement {}
}

test "a piece that's off the grid is drawn into its corner of the outline" {
  classic = Code.classic.build()
  rig = Rig(classic.chain)
  var pose = rig.pose(classic.closing)
  slide(rig, edit pose, 0, Vector { x: each(-50.0, 0.0, 50.0), y: each(-50.0, 0.0, 50.0) })
  board = Board(classic.chain, classic.second.outline)
  expect settle(rig, pose, 0, board, :step)[0] == classic.closing[0]
}

test "pins hold through any drag, and the drawn chain comes to rest" (pulls: [(u8, i8, i8); 6]) {
  chain = Code.classic.build().chain
  rig = Rig(chain)
  var pose = rig.pose(chain.pieces.map(_ => Placement {}))
  var springs = Springs(pose)
  for (choice, x, y) in pulls {
    piece = Int(choice) % 4

    // A piece may be held by its very pin.
    held = rig.shapes(pose)[piece][choice % 3]
    Grip(pose, piece, held, []).pull(rig, edit pose, Vector { x: F64(x), y: F64(y) } * 8.0)
    springs.chase(rig, pose, 0.05)
    expect pins_hold(rig, pose) and pins_hold(rig, springs.pose)
  }

  springs.chase(rig, pose, 2.0)
  expect springs.pose == pose
}

test "any chain, whole or in parts, keeps its pins and its shapes as it's dragged and dropped" {
  set_time_limit(120s)
  puzzle = every_kind[each(0..every_kind.size)].build()
  for seed in 0..6 {
    var rng = random.new(seed), chain = random_chain(puzzle, puzzle.chain.possible_hinges(), seed)
    for _ in 0..seed % 3 { chain.unpin(copy chain.hinges[0]) }
    rig = Rig(chain)
    var board = Board(chain, puzzle.second.outline)
    var pose = rig.pose(board.placements)
    var springs = Springs(pose)
    for _ in 0..10 {
      piece = rng.below(pose.size)
      pointer = Vector { x: rng.float() - 0.5, y: rng.float() - 0.5 } * 2000.0
      Grip(pose, piece, rig.shapes(pose)[piece][rng.below(3)], []).pull(rig, edit pose, pointer)
      springs.chase(rig, pose, 0.05)
      expect pins_hold(rig, pose) and pins_hold(rig, springs.pose)
      expect shapes_hold(rig, pose) and shapes_hold(rig, springs.pose)

      // What's drawn at rest is the exact position that the proofs are about.
      board.move_to(settle(rig, pose, piece, board, :step))
      pose = rig.pose(board.placements)
      expect is_copy(chain.grid, rig.shapes(pose).flatten(), chain.laid(board.placements).flatten())
    }
  }
}

test "every kind of puzzle can be turned and carried into its outline" {
  set_time_limit(120s)
  puzzle = Code.fresh(each(3..=7), each(0..4)).build()
  rig = Rig(puzzle.chain)
  var board = Board(puzzle.chain, puzzle.second.outline)
  for piece in [0] + rig.links.map(link => link.child) {
    var pose = rig.pose(board.placements)
    turn(rig, edit pose, piece, puzzle.closing[piece].turn - board.placements[piece].turn)
    near_miss = rig.pose(puzzle.closing)[0].middle + Vector { x: 25.0, y: -25.0 }
    slide(rig, edit pose, piece, near_miss - pose[0].middle)
    board.move_to(settle(rig, pose, piece, board, :step))
  }

  expect board.placements == puzzle.closing and board.fitted().size == puzzle.closing.size
}

// It's negative for a mirror image.
fn signed_area(corners: [Vector]) -> F64 {
  var area = 0.0
  for i, corner in corners {
    next = corners[(i + 1) % corners.size]
    area += (corner.x * next.y - corner.y * next.x) / 2.0
  }

  area
}

test "a piece isn't mirrored or resized at any angle" (degrees: i16) {
  rig = Rig(train().chain)
  pose = List.filled(3, Stance { middle: Vector {}, angle: F64(degrees).to_radians() })
  expect rig.shapes(pose).all(shape => signed_area(shape).is_near(10_000.0, 0.001))
}
