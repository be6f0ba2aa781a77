// The mat, with the puzzle's title above it and the next thing to do below.
import icons { Icon }
import ./advice { advice }
import ./chooser
import ./drawing { paint }
import ./game
import ./hand
import ./icon_button { IconButton }
import ./mat { Mat }
import ./nearly { MendButton, Shield }

live pinned = game.board.chain.hinges.size
live needed = game.board.chain.pieces.size - 1

pub view Bench() {
  <section tabindex="-1" class="bench dark" class.finished={game.ending is not none}>
    <header>
      <h2>{game.puzzle.title()}</h2>
      <p class="tray">
        for i in 0..@needed { <i class.pinned={i < @pinned}></i> }
        <span>"{@pinned} of {@needed} hinges"</span>
      </p>
      <div class="aids">
        <button disabled={game.ending is not none} on.click={game.give_hint()}>
          <Icon name={icons.lightbulb}/><span class="word">"Hint"</span>
        </button>
        <button disabled={game.ending is not none} on.click={game.show_answer()}>
          <Icon name={icons.eye}/><span class="word">"Answer"</span>
        </button>
        <IconButton icon={icons.eraser} label="Start over" on.click={game.start_over()}/>
      </div>
    </header>
    <Mat/>
    <footer>
      <p role="status">{advice()}</p>
      if game.ending is none { <Moves/> } else { <Afterward/> }
      <Shield/>
    </footer>
  </section>
}

view Moves() {
  color = paint(hand.chosen).name

  <div class="moves">
    <MendButton/>
    <div class="turner {paint(hand.chosen).name}">
      <IconButton
        icon={icons.rotate_ccw}
        label="Turn {color} left"
        on.click={hand.turn(hand.chosen, :left)}
      />
      <IconButton
        icon={icons.rotate_cw}
        label="Turn {color} right"
        on.click={hand.turn(hand.chosen, :right)}
      />
    </div>
    <IconButton
      icon={icons.undo_2}
      label="Undo"
      disabled={not game.can_take_back}
      on.click={game.take_back()}
    />
    <button disabled={game.board.is_all_home()} on.click={game.bring_home()}>
      <Icon name={icons.pin}/><span class="word">"Back to pinning"</span>
    </button>
  </div>
}

view Afterward() {
  <div class="moves">
    <button on.click={game.start_over()}>"Try it again"</button>
    <button class="primary" on.click={chooser.open_next()}>
      "Next puzzle"<Icon name={icons.arrow_right}/>
    </button>
  </div>
}
