// The mat, with the puzzle's title above it and the next thing to do below.
import icons { Icon }
import ./advice { advice }
import ./drawing { paint }
import ./game
import ./hand
import ./mat { Mat }

live pinned = game.board.chain.hinges.size
live needed = game.board.chain.pieces.size - 1

pub view Bench() {
  <section class="bench dark">
    <header>
      <h2>{game.puzzle.title()}</h2>
      <p class="tray">
        for i in 0..@needed { <i class.pinned={i < @pinned}></i> }
        <span>"{@pinned} of {@needed} hinges"</span>
      </p>
    </header>
    <Mat/>
    <footer>
      <p role="status">{advice()}</p>
      <Moves/>
    </footer>
  </section>
}

view Moves() {
  color = paint(hand.chosen).name

  <div class="moves">
    <div class="turner {paint(hand.chosen).name}">
      <IconButton
        icon={icons.rotate_ccw}
        label="Turn {color} left"
        on.click={hand.turn(hand.chosen, true)}
      />
      <IconButton
        icon={icons.rotate_cw}
        label="Turn {color} right"
        on.click={hand.turn(hand.chosen, false)}
      />
    </div>
    <button disabled={game.board.is_all_home()} on.click={game.bring_home()}>
      <Icon name={icons.pin}/>"Back to pinning"
    </button>
  </div>
}

view IconButton(icon: icons.Drawing, label: Str, ...button) {
  <button class="icon" aria-label={label} data-tip={label} ...><Icon name={icon}/></button>
}
