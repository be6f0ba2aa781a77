// The puzzle that's being played.
import ./motion/rig { Rig }
import ./motion/scene { placed_outline, scene_bounds }
import ./rules/board { Board }
import ./rules/chain { Chain, Hinge }
import ./rules/grid { Placement }
import ./rules/puzzles { Code }

const welcome = Code.fresh(3, 34)  // This is the heart and the fish.

var is_tall = is_window_tall()
pub var puzzle = welcome.build()
pub var board = empty_board()

pub live rig = Rig(@board.chain)
pub live fitted = @board.fitted()
pub live scene = scene_bounds(@puzzle, @board.outline)

fn empty_board() -> Board {
  Board(Chain(@puzzle.chain.grid, @puzzle.chain.pieces), placed_outline(@puzzle, @is_tall))
}

fn is_window_tall() -> Bool {
  (width, height) = Window.size()
  height > width
}

task follow_window {
  loop {
    await Window.wait_for(["resize"])
    @is_tall = is_window_tall()
    @board.move_outline(placed_outline(@puzzle, @is_tall)[0].minus(@board.outline[0]))
  }
}

// Why the player's last try did nothing. Their next move clears it.
pub var refused: Hinge? = none

pub fn toggle(hinge: Hinge) {
  @refused = none
  @board.toggle(hinge) catch _ { @refused = hinge }
}

pub fn move_to(wanted: [Placement]) {
  @refused = none
  @board.move_to(wanted)
}

pub fn bring_home() {
  @refused = none
  @board.bring_home()
}
