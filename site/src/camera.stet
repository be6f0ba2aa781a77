// What the mat shows just now. It follows the game smoothly, a little behind.
import page
import ./game
import ./hand
import ./motion/springs { Springs }
import ./motion/vector { Bounds, Vector }
import ./playback

const zoom_rate = 6.0

var springs = Springs(hand.pose)
pub var bounds = game.scene

live goal = hand.pose

// The view widens to show any piece that has been left outside it. It keeps still during a drag.
live goal_bounds = game.scene.including(
  Bounds.around(game.rig.shapes(game.rig.pose(game.board.placements)).flatten(), margin: 20.0)
)

// A hinge may have gone in since the last frame, so the pose is hung again.
pub live pose = {
  var hung = @springs.pose
  game.rig.hang(edit hung)
  hung
}

task follow {
  run while @springs.pose != @goal or @bounds != @goal_bounds

  var last_frame = await Window.next_frame()
  loop {
    now = await Window.next_frame()
    advance(playback.seconds_between(last_frame, now))
    last_frame = now
  }
}

fn advance(seconds: F64) {
  if playback.prefers_stillness() { return cut() }
  @springs.chase(game.rig, @goal, seconds)
  @bounds = @bounds.toward(@goal_bounds, zoom_rate * seconds)
}

// Catches up at once.
pub fn cut() {
  @springs = Springs(@goal)
  @bounds = @goal_bounds
}

// The point of the mat that's under the pointer, or nearest to it if it has left.
pub fn point_of(event: PointerEvent) -> Vector {
  mat = page.rect(".mat") else panic("the mat isn't drawn")
  scale = min(mat.width / @bounds.extent().x, mat.height / @bounds.extent().y)
  x = (event.client_x - mat.x).clamp(0.0, mat.width) - mat.width / 2.0
  y = (event.client_y - mat.y).clamp(0.0, mat.height) - mat.height / 2.0
  @bounds.middle() + Vector { x, y } / scale
}
