// Each puzzle's unfinished board, which lasts through a reload or a visit to another puzzle.
// They're the tab's own, so two tabs on one puzzle never overwrite each other.
import json
import ./rules/board { Board }
import ./rules/dissection { Dissection }
import ./rules/draft { Draft }
import ./rules/puzzles { Code }

fn key_of(code: Code) -> Text { "draft/{code.text()}" }

pub fn find(code: Code, puzzle: Dissection) -> Board? {
  draft = try json.try_decode<Draft>(try Storage.get(:session, key_of(code)))
  draft.restore(puzzle)
}

// If the browser refuses, the game goes on with no draft, and not with an older one.
pub fn keep(code: Code, puzzle: Dissection, board: Board) {
  if not Storage.set(:session, key_of(code), json.encode(Draft(board, puzzle))) { forget(code) }
}

pub fn forget(code: Code) { _ = Storage.set(:session, key_of(code), none) }
