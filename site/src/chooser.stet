// Choosing a puzzle. The address names the one that's open, so it can be shared and gone back to.
import icons { Icon }
import router
import widgets/toasts
import ./camera
import ./game
import ./hand
import ./rules/dissection { Dissection }
import ./rules/puzzles { Code, PieceCount, fewest_pieces, most_pieces, seed_count }

// Two seeds may give the same figures, so a few are tried for a pair that hasn't come up yet.
const tries_for_a_new_pair = 4

var titles_seen = Set<Text>()

task follow_address {
  restart on router.url

  if game.code_in_address() is some(code) {
    if code != game.code { lay_out(code, code.build()) }
    return
  }

  if router.query("puzzle") is not none {
    toasts.show("That link has no puzzle, so here's another.")
  }

  router.replace("?puzzle={game.code.text()}")
}

fn lay_out(code: Code, take puzzle: Dissection) {
  game.open(code, puzzle)
  hand.cancel()
  hand.choose(0)
  camera.cut()
}

pub fn open(code: Code) { go_to(code, code.build()) }

fn go_to(code: Code, take puzzle: Dissection) {
  lay_out(code, puzzle)
  router.push("?puzzle={code.text()}")
}

pub fn open_fresh(piece_count: PieceCount) {
  @titles_seen.add(game.puzzle.title())
  for attempt in 1..=tries_for_a_new_pair {
    code = Code.fresh(piece_count, Random.below(seed_count))
    puzzle = code.build()
    if attempt == tries_for_a_new_pair or not @titles_seen.has(puzzle.title()) {
      return go_to(code, puzzle)
    }
  }
}

pub fn open_next() { open_fresh(game.puzzle.chain.pieces.size) }

pub view Chooser() {
  <div class="chooser">
    <span class="muted" aria-hidden="true">"Pieces"</span>
    <div class="segmented" role="group" aria-label="Kind of puzzle">
      for count in fewest_pieces..=most_pieces {
        is_current = game.code != :classic and game.puzzle.chain.pieces.size == count
        <button aria-label="{count} pieces" aria-pressed={is_current} on.click={open_fresh(count)}>
          "{count}"
        </button>
      }
      <button
        aria-pressed={game.code == :classic}
        data-tip="Dudeney's triangle and square, from 1902"
        on.click={open(:classic)}
      >
        "Classic"
      </button>
    </div>
    <button aria-label="New puzzle" on.click={open_next()}>
      <Icon name={icons.shuffle}/><span class="wide-only">"New puzzle"</span>
    </button>
  </div>
}
