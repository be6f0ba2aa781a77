// The sentence under the mat, which says how things stand and what to do next.
import ./drawing { paint }
import ./game

pub fn advice() -> Text {
  if game.refused is some(hinge) {
    pair = "{paint(hinge.first).name} and {paint(hinge.second).name}"
    return "The {pair} pieces are already joined. Click a hinge to take it out first."
  }

  if game.board.chain.is_whole() { on_swinging() } else { on_pinning() }
}

fn on_pinning() -> Text {
  target = game.puzzle.second.name
  if game.board.is_all_home() {
    "Click a ring to pin two corners that will still touch in the {target}. Not sure? Drag a piece over and try it."
  } else if game.fitted.size == game.board.chain.pieces.size {
    "They all fit, but only one chain counts. Go back, and pin corners that touch in both figures."
  } else {
    "{progress()} Loose pieces are just for trying. Click one to turn it."
  }
}

fn on_swinging() -> Text {
  if game.board.is_all_home() {
    "That's one chain. Carry it to the {game.puzzle.second.name} by the big red piece, and drag the others round their pins."
  } else {
    "{progress()} Drag a piece to swing it, or click to turn it. Red moves the whole chain."
  }
}

fn progress() -> Text {
  "{game.fitted.size} of {game.board.chain.pieces.size} in the {game.puzzle.second.name}."
}
