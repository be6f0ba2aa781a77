// What the mat shows just now. It follows the game smoothly, a little behind.
import page
import ./game
import ./hand
import ./motion/scene { film_across }
import ./motion/springs { Springs }
import ./motion/vector { Bounds, Vector }
import ./playback

const zoom_rate = 6.0

var springs = Springs(hand.pose)
pub var bounds = game.scene

live film = game.ending.map(ending => film_across(ending.solution, game.board.outline))

live goal = if @film is some(film) and game.ending is some(ending) {
  // An answer that's revealed starts in the first figure, so that the player sees it swing.
  head_start = if ending.is_revealed { film.one_way_seconds() } else { 0.0 }
  film.pose_at(playback.seconds - ending.since + head_start)
} else {
  hand.pose
}

// The view widens to show any piece that has been left outside it. It keeps still during a drag.
live goal_bounds = game.scene.including(@film?.bounds() else resting_bounds())

fn resting_bounds() -> Bounds {
  Bounds.around(game.rig.shapes(hand.resting_pose()).flatten(), margin: 20.0)
}

// A hinge may have gone in since the last frame, so the pose is hung again.
pub live pose = {
  var hung = @springs.pose
  game.rig.hang(edit hung)
  hung
}

task follow {
  run while @springs.pose != @goal or @bounds != @goal_bounds

  var last_frame = await Window.next_frame()
  loop {
    now = await Window.next_frame()
    advance(playback.seconds_between(last_frame, now))
    last_frame = now
  }
}

fn advance(seconds: F64) {
  if playback.prefers_stillness() { return cut() }
  @springs.chase(game.rig, @goal, seconds)
  @bounds = @bounds.toward(@goal_bounds, zoom_rate * seconds)
}

// Catches up at once.
pub fn cut() {
  @springs = Springs(@goal)
  @bounds = @goal_bounds
}

// The point of the mat that's under the pointer, or nearest to it if it has left.
pub fn point_of(event: PointerEvent) -> Vector {
  mat = page.rect(".mat") else panic("the mat isn't drawn")
  scale = min(mat.width / @bounds.extent().x, mat.height / @bounds.extent().y)
  x = (event.client_x - mat.x).clamp(0.0, mat.width) - mat.width / 2.0
  y = (event.client_y - mat.y).clamp(0.0, mat.height) - mat.height / 2.0
  @bounds.middle() + Vector { x, y } / scale
}
