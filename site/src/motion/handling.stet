// What a hand can do to a chain: pull it, turn a piece, slide it, and let it go.
import ../rules/board { Board }
import ../rules/grid { Placement, Point, cell_side }
import ../rules/holes { holes_for }
import ../rules/links { Link }
import ../rules/polygon { Polygon }
import ../rules/room { Room }
import ./rig { Rig, Stance }
import ./vector { Vector, rounded }

// How far the pointer may stray beyond a piece's reach before the next piece follows.
const slack = 70.0

// How near a corner of the outline has to be to draw a piece in.
const magnet_range = 72.0

// How a piece was moved. A key or a click makes a step. Only a drag takes notice of holes, and it
// looks for them in the first figure too.
pub type Gesture = step | drag(first_figure: Polygon)

// The point of a piece that's held. Pieces that are `firm` stay put when it's pulled.
pub type Grip { pub readonly piece: Int, offset: Vector, firm: List<Int> }

pub fn Grip.new(pose: [Stance], piece: Int, pointer: Vector, take firm: List<Int>) -> Grip {
  Grip { piece, offset: (pointer - pose[piece].middle).turned(-pose[piece].angle), firm }
}

fn Grip.point(self, pose: [Stance]) -> Vector {
  pose[@piece].middle + @offset.turned(pose[@piece].angle)
}

// The held piece swings on its pin to face the pointer. If that's out of reach, the chain unfolds
// a hinge at a time, and last of all its handle is towed along.
pub fn Grip.pull(self, rig: Rig, edit pose: [Stance], pointer: Vector) {
  var piece = @piece, aim = pointer
  while link_above(rig, piece) is some(link) {
    pin = rig.locate(pose, link.parent, link.at)
    swing(rig, edit pose, piece, pin, (aim - pin).angle() - (@point(pose) - pin).angle())
    shortfall = pointer - @point(pose)
    is_in_reach =
      (aim - pin).length() <= (@point(pose) - pin).length() or shortfall.length() <= slack
    if is_in_reach or @firm.has(link.parent) { return }
    aim = pointer - shortfall * (slack / shortfall.length())
    piece = link.parent
  }

  slide(rig, edit pose, piece, aim - @point(pose))
}

// Slides the piece's whole group.
pub fn slide(rig: Rig, edit pose: [Stance], piece: Int, by: Vector) {
  for other in branch(rig, rig.chain.handles[piece]) { pose[other].middle += by }
}

// A piece turns on its pin. A handle turns on a point of the grid, so that it stays in line with
// it.
pub fn turn(rig: Rig, edit pose: [Stance], piece: Int, steps: Int) {
  pivot = link_above(rig, piece)?.at else rig.middles[piece].on_grid(rig.chain.grid, cell_side)
  swing(rig, edit pose, piece, rig.locate(pose, piece, pivot), F64(steps) * rig.step_angle())
}

fn swing(rig: Rig, edit pose: [Stance], piece: Int, pivot: Vector, angle: F64) {
  for other in branch(rig, piece) {
    pose[other].middle = pivot + (pose[other].middle - pivot).turned(angle)
    pose[other].angle += angle
  }
}

fn link_above(rig: Rig, piece: Int) -> Link? { rig.links.first_where(link => link.child == piece) }

// A piece and all that hangs from it.
fn branch(rig: Rig, piece: Int) -> List<Int> {
  var pieces: List<Int> = [piece]
  for link in rig.links {
    if pieces.has(link.parent) { pieces.push(link.child) }
  }

  pieces
}

// Where the board's pieces come to rest, when one is let go in this pose. Its handle goes into a
// hole, or else into a corner of the outline, or else to the nearest place on the grid.
pub fn settle(
  rig: Rig,
  pose: [Stance],
  piece: Int,
  board: Board,
  gesture: Gesture,
) -> List<Placement> {
  (grid, handle) = (rig.chain.grid, rig.chain.handles[piece])
  var wanted = board.placements
  for other in branch(rig, handle) {
    wanted[other].turn = rounded(pose[other].angle / rig.step_angle()).floor_mod(grid.steps)
  }

  steps = wanted[handle].turn
  shift = pose[handle].middle - rig.middles[handle].turned(F64(steps) * rig.step_angle())
  wanted[handle].shift = into_hole(board, piece, steps, shift, gesture)
    else into_corner(board, handle, steps, shift)
    else shift.on_grid(grid, cell_side)
  wanted
}

// A dragged piece goes into a hole that it exactly fills, unless it hangs from a pin. It goes in
// from as far as it would go to a place on the grid.
fn into_hole(board: Board, piece: Int, steps: Int, shift: Vector, gesture: Gesture) -> Point? {
  :drag(first_figure) = gesture else return none
  (chain, grid) = (board.chain, board.chain.grid)
  if chain.handles[piece] != piece { return none }
  shape = grid.place_all(chain.pieces[piece], Placement { turn: steps })
  var others = List<Polygon>()
  for other, corners in chain.laid(board.placements) {
    if chain.handles[other] != piece { others.push(corners) }
  }

  holes_for(shape, [first_figure, board.outline], others)
    .filter(hole => (shift - Vector.of(grid, hole)).on_grid(grid, cell_side) == Point {})
    .min_by(hole => (shift - Vector.of(grid, hole)).length())
}

// The grid can't line a piece up with an outline that's off it, as Dudeney's square is. So the
// corners of such an outline draw a piece in.
fn into_corner(board: Board, piece: Int, steps: Int, shift: Vector) -> Point? {
  if board.outline.all(corner => corner.is_on_grid()) { return none }
  (grid, corners) = (board.chain.grid, board.chain.pieces[piece])
  in_corners = corners.flat_map(from => board.outline.map(to => grid.taking(from, to, steps)))
  places = in_corners.map(place => ((Vector.of(grid, place.shift) - shift).length(), place))
  for (distance, place) in places.sorted_by(it => it.0) {
    if distance > magnet_range { break }
    var room = Room(board.outline)
    if room.admit(grid.place_all(corners, place)) { return place.shift }
  }

  none
}
