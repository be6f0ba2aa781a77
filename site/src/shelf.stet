// The shelf, where each of the player's solutions loops.
import ./chooser
import ./collection
import ./drawing { Loop }

// Each loop is redrawn in every frame, so they're shown a page at a time.
const page_size = 12

pub view Shelf() {
  var skipped = 0
  live count = collection.solutions.size
  live shown = collection.solutions[min(@skipped, @count)..].first_items(page_size).list()

  task show_newest {
    restart on @count

    @skipped = 0
  }

  <section class="shelf">
    <header>
      <h2>"Your shelf"</h2>
      <p class="muted">
        if @count == 0 {
          "Each puzzle that you solve will keep swinging here."
        } else {
          {@count.with_noun("solution", "solutions")}
        }
      </p>
      if @count > page_size {
        <button disabled={@skipped == 0} on.click={@skipped -= page_size}>"Newer"</button>
        <button disabled={@skipped + page_size >= @count} on.click={@skipped += page_size}>
          "Older"
        </button>
      }
    </header>
    <ul>
      for i, (code, solution) in @shown key i {
        <li>
          <button
            class="plain"
            aria-label="Play {solution.title()} again"
            on.click={chooser.open(code)}
          >
            <Loop solution={solution}/>
            <strong>{solution.title()}</strong>
            <small>"{solution.chain.pieces.size} pieces"</small>
          </button>
        </li>
      }
    </ul>
  </section>
}
