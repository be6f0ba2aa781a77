// The sentence under the mat, which says how things stand and what to do next.
import ./drawing { paint, pair_name }
import ./game
import ./playback
import ./rules/fit { Verdict }
import ./rules/hints { Clue, Hint, Outlook }

pub fn advice() -> Text {
  if game.ending is some(ending) { return on_ending(ending.is_revealed) }
  match game.remark {
    some(:refused(hinge)) =>
      "The {pair_name(hinge)} pieces are already joined. Click a hinge to take it out first."
    some(:in_the_way(hinge)) => "A hinge is in the way. {on_clue(:unpin(hinge))}"
    some(:hint(hint)) => on_hint(hint)
    none => if game.board.chain.is_whole() { on_swinging() } else { on_pinning() }
  }
}

fn on_ending(is_revealed: Bool) -> Text {
  feat = "{game.puzzle.first.name} swings into the {game.puzzle.second.name}."
  if not is_revealed { return "Solved! The {feat}" }
  if playback.is_playing {
    "Here's one way the {feat}"
  } else {
    "Play the loops to see how the {feat}"
  }
}

fn on_hint(hint: Hint) -> Text {
  reason = if hint.basis == :fit { "fit" } else { "hinges" }
  notice = if hint.has_moved_places { "The places have moved to suit your {reason}. " } else { "" }
  on_outlook(hint.outlook) + notice + on_clue(hint.clue)
}

fn on_outlook(outlook: Outlook) -> Text {
  match outlook {
    :no_hinges => ""
    :can_close => "Your hinges can make the {game.puzzle.second.name}. "
    :cannot_close => "These hinges can't make the {game.puzzle.second.name}. "
  }
}

fn on_clue(clue: Clue) -> Text {
  match clue {
    :place(piece) => "The outline now shows a place for the {paint(piece).name} piece."
    :unpin(hinge) => "Take out the marked hinge, between {pair_name(hinge)}."
    :pin(hinge) => "Pin {pair_name(hinge)} at the marked corner."
    :swing => "Swing each piece onto its color."
  }
}

fn on_pinning() -> Text {
  if game.verdict is some(verdict) { return on_verdict(verdict) }
  target = game.puzzle.second.name
  if game.board.is_all_home() {
    "Click a ring to pin two corners that will still touch in the {target}. Or fit the pieces in, and pin them there."
  } else {
    "{progress()} Click a piece to turn it. Corners that touch in both figures get a ring."
  }
}

fn on_verdict(verdict: Verdict) -> Text {
  match verdict {
    :can_be_hinged => "This fit can be hinged. Click its rings to make one chain."
    :nearly(remedy) => "Nearly. Keep this pattern, and {what_to_change(remedy.pieces)}."
    :cannot_be_hinged => "This pattern can't be hinged. Try another."
  }
}

fn what_to_change(pieces: [Int]) -> Text {
  names: List<Text> = pieces.map(piece => paint(piece).name)
  if names is [only] { return "turn {only}" }
  "turn or swap {names[..names.size - 1].join(", ")} and {names[names.size - 1]}"
}

fn on_swinging() -> Text {
  if game.board.is_all_home() {
    "That's one chain. Carry it to the {game.puzzle.second.name} by the red piece, and drag the others round their pins."
  } else {
    "{progress()} Drag a piece to swing it, or click to turn it. Red moves the whole chain."
  }
}

fn progress() -> Text {
  "{game.fitted.size} of {game.board.chain.pieces.size} in the {game.puzzle.second.name}."
}
