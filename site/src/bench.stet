// The mat, with the puzzle's title above it and the next thing to do below.
import ./drawing { paint }
import ./game
import ./mat { Mat }

live pinned = game.board.chain.hinges.size
live needed = game.board.chain.pieces.size - 1

pub view Bench() {
  <section class="bench dark">
    <header>
      <h2>{game.puzzle.title()}</h2>
      <p class="tray">
        for i in 0..@needed { <i class.pinned={i < @pinned}></i> }
        <span>"{@pinned} of {@needed} hinges"</span>
      </p>
    </header>
    <Mat/>
    <footer>
      <p role="status">{advice()}</p>
    </footer>
  </section>
}

fn advice() -> Text {
  if game.refused is some(hinge) {
    return "The {paint(hinge.first).name} and {paint(hinge.second).name} pieces are already joined. Click a hinge to take it out first."
  }

  target = game.puzzle.second.name
  if @pinned < @needed {
    return "Click a ring to pin it. Which corners will still touch in the {target}?"
  }

  "That's one chain. Now drag its pieces, and swing them into the {target}."
}
