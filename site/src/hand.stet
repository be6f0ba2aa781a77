// The player's hand on the chain. The game hears of a drag only when it ends.
import ./game
import ./motion/handling { Gesture, Grip }
import ./motion/rig { Pose, Stance }
import ./motion/vector { Vector }
import ./rules/grid { Point, cell_side }

// A press that stays within this distance is a tap.
const tap_range = 12.0

pub table Direction | steps: Int {
  left              | -1
  right             | 1
}

type Drag { grip: Grip, pointer_id: Int, start: Vector, pose: Pose, has_moved: Bool = false }

var drag: Drag? = none

// The piece that the Turn buttons act on.
pub var chosen = 0

pub live held = @drag?.grip.piece
pub live pose = @drag?.pose else resting_pose()

pub fn resting_pose() -> Pose { game.rig.pose(game.board.placements) }

pub fn choose(piece: Int) { @chosen = piece }

pub fn grab(piece: Int, pointer_id: Int, at: Vector) {
  if @drag is not none { return }
  grip = Grip(@pose, piece, at, game.fitted.map(mark => mark.piece))
  @drag = Drag { grip, pointer_id, start: at, pose: @pose }
  @chosen = piece
}

pub fn is_holding_with(pointer_id: Int) -> Bool { @drag?.pointer_id == pointer_id }

pub fn move(pointer_id: Int, to: Vector) {
  if edit @drag is some(drag) and drag.pointer_id == pointer_id {
    if (to - drag.start).length() > tap_range { drag.has_moved = true }
    if drag.has_moved { drag.grip.pull(game.rig, edit drag.pose, to) }
  }
}

// If the press was only a tap, it turns the piece in this direction.
pub fn release(pointer_id: Int, direction: Direction) {
  ended = @drag else return
  if ended.pointer_id != pointer_id { return }
  if ended.has_moved {
    put_down(ended.pose, ended.grip.piece, :drag(game.puzzle.first.outline))
  } else {
    turn(ended.grip.piece, direction)
  }
}

// The browser has taken this pointer away, which may be a palm and not the one that's dragging.
pub fn lose(pointer_id: Int) {
  if is_holding_with(pointer_id) { cancel() }
}

// The chain springs back to where it was.
pub fn cancel() { @drag = none }

// A drag can't go on if a key or a second finger changes the board under it.
task cancel_stale_drag {
  restart on game.board

  cancel()
}

pub fn turn(piece: Int, direction: Direction) {
  var turned = resting_pose()
  handling.turn(game.rig, edit turned, piece, direction.steps)
  put_down(turned, piece, :step)
}

pub fn slide(piece: Int, across: Int, down: Int) {
  var slid = resting_pose()
  step = Point { x: across * cell_side, y: down * cell_side }
  handling.slide(game.rig, edit slid, piece, Vector.of(game.board.chain.grid, step))
  put_down(slid, piece, :step)
}

fn put_down(let_go: [Stance], piece: Int, gesture: Gesture) {
  game.move_to(handling.settle(game.rig, let_go, piece, game.board, gesture))
  @drag = none
}
