// The puzzle that's being played.
import router
import extra/undo
import ./collection
import ./drafts
import ./motion/rig { Rig }
import ./motion/scene { placed_outline, scene_bounds }
import ./playback
import ./rules/board { Board, Mark }
import ./rules/chain { Hinge }
import ./rules/dissection { Dissection }
import ./rules/fit { judge }
import ./rules/grid { Placement }
import ./rules/hints { Guide, Hint }
import ./rules/mending { mend }
import ./rules/polygon { slid }
import ./rules/puzzles { Code, seed_count }

const welcome = Code.fresh(3, 34)  // This is the heart and the fish.

// A solution, and the playback clock's time when it began to loop.
pub data Ending { solution: Dissection, since: F64, is_revealed: Bool = false }

// Something to tell the player, until their next move.
pub type Remark = refused(Hinge) | in_the_way(Hinge) | hint(Hint)

var is_tall = is_window_tall()
pub var code = code_in_address() else opening_code()
pub var puzzle = @code.build()
pub var board = board_as_left()
var history = undo.History<Board>.new()
pub var ending: Ending? = none
var guide = Guide(@puzzle)
pub var remark: Remark? = none

// The board and the hints are always those of the puzzle that's open.
tested claim @board.chain.pieces == @puzzle.chain.pieces and @board.chain.grid == @puzzle.chain.grid
tested claim @board.outline == placed_outline(@puzzle, @is_tall)
tested claim @guide.solution.second == @puzzle.second

// Nothing leaves a closed chain on the mat unnoticed.
tested claim @ending is not none or @board.answer(@puzzle) is none

pub live rig = Rig(@board.chain)
pub live can_take_back = @ending is none and @history.can_undo()
pub live fitted = @board.fitted()
pub live verdict = judge(@board, @puzzle)
pub live scene = scene_bounds(@puzzle, @board.outline)

// The places in the outline that hints have given away.
pub live hinted = {
  solution = @guide.solution
  laid = solution.chain.laid(solution.closing)
  shift = @board.outline_shift(solution)
  List.filled_by(@guide.pieces_shown, piece => Mark { piece, corners: slid(laid[piece], shift) })
}

pub fn code_in_address() -> Code? { Code.parse(try router.query("puzzle")) }

// Someone who comes back gets a fresh puzzle, of the size that they last solved.
fn opening_code() -> Code {
  (_, latest) = collection.solutions.first() else return welcome
  :fresh(latest.chain.pieces.size, Random.below(seed_count))
}

fn empty_board() -> Board {
  Board(@puzzle.chain.without_hinges(), placed_outline(@puzzle, @is_tall))
}

// The window may have changed shape since the player left it.
fn board_as_left() -> Board {
  with_outline_placed(drafts.find(@code, @puzzle) else return empty_board())
}

fn is_window_tall() -> Bool {
  (width, height) = Window.size()
  height > width
}

task follow_window {
  loop {
    await Window.wait_for(["resize"])
    @is_tall = is_window_tall()
    @board = with_outline_placed(@board)
  }
}

fn with_outline_placed(take unplaced: Board) -> Board {
  unplaced.move_outline(placed_outline(@puzzle, @is_tall)[0].minus(unplaced.outline[0]))
  unplaced
}

pub fn toggle(hinge: Hinge) {
  var next = @board
  next.toggle(hinge) catch _ {
    @remark = :refused(hinge)
    return
  }

  make_move(next)
}

pub fn move_to(wanted: [Placement]) {
  var next = @board
  next.move_to(wanted)
  make_move(next)
}

pub fn bring_home() {
  var next = @board
  next.bring_home()
  make_move(next)
}

// Does as a verdict of "Nearly" says, and returns whether the pieces have moved.
pub fn mend_fit() -> Bool {
  match mend(@board, @puzzle) else return false {
    :moved(next) => {
      make_move(next)
      true
    }
    :blocked(hinge) => {
      @remark = :in_the_way(hinge)
      false
    }
  }
}

fn make_move(take next: Board) {
  if @ending is not none { return }
  @remark = none
  if next != @board { @history.record(@board) }
  @board = next
  if @board.answer(@puzzle) is some(solution) {
    @ending = Ending { solution, since: playback.seconds }
    collection.keep(@code, solution)
    drafts.forget(@code)
  } else {
    drafts.keep(@code, @puzzle, @board)
  }
}

pub fn take_back() {
  @remark = none
  if not @can_take_back { return }
  @history.undo(edit @board)
  @board = with_outline_placed(@board)
  drafts.keep(@code, @puzzle, @board)
}

pub fn open(new_code: Code, take new_puzzle: Dissection) {
  @code = new_code
  @puzzle = new_puzzle
  @history.clear()
  begin(board_as_left())
}

pub fn start_over() {
  match @ending {
    none => set_board_aside()
    // The board on the mat is the answer's. The player's own was set aside when Answer replaced it.
    some(ending) if ending.is_revealed => {}
    // A solved puzzle begins afresh.
    some(_) => @history.clear()
  }

  drafts.forget(@code)
  begin(empty_board())
}

pub fn show_answer() {
  if @ending is not none { return }
  _ = @guide.follow(@board)
  set_board_aside()
  @board = Board(@guide.solution.chain, @board.outline)
  @ending = Ending { solution: @guide.solution, since: playback.seconds, is_revealed: true }
}

// Start over or Answer may be a slip, so Undo can bring back the board that it replaces.
fn set_board_aside() {
  if @board != empty_board() { @history.record(@board) }
}

fn begin(take opening: Board) {
  @board = opening
  @guide = Guide(@puzzle)
  @ending = none
  @remark = none
}

pub fn give_hint() {
  if @ending is not none { return }
  hint = @guide.hint(@board)

  // Unless it's about a fit, the ring that it marks is in the first figure.
  if hint.basis == :hinges and hint.clue is :pin(_) | :unpin(_) { bring_home() }
  @remark = :hint(hint)
}
