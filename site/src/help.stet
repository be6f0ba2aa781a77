// The instructions, and the keyboard shortcuts that they list.
import widgets/dialog
import widgets/shortcuts { Command }
import ./drawing { Loop }
import ./game
import ./hand
import ./rules/classic

pub const example = classic.triangle_to_square()

type Shortcut = turn_left | turn_right | go_back | undo | hint | help

const commands = [
  Command { id: Shortcut.turn_left, label: "Turn the last piece left", keys: "l" },
  Command { id: Shortcut.turn_right, label: "Turn the last piece right", keys: "r" },
  Command { id: Shortcut.go_back, label: "Back to pinning", keys: "b" },
  Command { id: Shortcut.undo, label: "Undo", keys: "mod+z" },
  Command { id: Shortcut.hint, label: "Hint", keys: "h" },
  Command { id: Shortcut.help, label: "These instructions", keys: "?" },
]

var listener = shortcuts.Listener()
var is_open = false

pub fn open() { @is_open = true }

pub fn press_key(event: KeyEvent) {
  shortcut = @listener.press(event, commands) else return
  match shortcut {
    :turn_left => hand.turn(hand.chosen, :left)
    :turn_right => hand.turn(hand.chosen, :right)
    :go_back => game.bring_home()
    :undo => game.take_back()
    // A hint can't be taken back, so a key that's held gives just one.
    :hint => if not event.repeat { game.give_hint() }
    :help => open()
  }
}

pub view Help() {
  if not @is_open { return }
  <dialog.Dialog class="help" aria-label="How to play" on.close={@is_open = false}>
    <h2 tabindex="-1" autofocus>"How to play"</h2>
    <figure>
      <Loop solution={example}/>
      <figcaption>"Henry Dudeney's triangle and square, from 1902"</figcaption>
    </figure>
    <ol>
      <li>
        <b>"Pin. "</b>
        "Click the rings to join the pieces into one chain, with one hinge fewer than there are pieces."
      </li>
      <li>
        <b>"Swing. "</b>
        "Drag a piece round its pin, or click it to turn it a step. The red one carries the chain."
      </li>
      <li>
        <b>"Close. "</b>
        "Fill the outline with no overlap. Any hinges that work will do."
      </li>
    </ol>
    <p>
      <b>"Or fit first. "</b>
      "Lay the loose pieces in the outline, and pin them there. Corners that touch in both figures get a ring. Once all the pieces are in, you're told whether your fit can be hinged. If it nearly can, \"Do it for me\" turns and swaps the pieces for you."
    </p>
    <p>"Pieces may pass over each other, but never flip."</p>
    <details>
      <summary>"Keyboard"</summary>
      <p>"Tab goes to a ring or a piece. Enter pins or turns it, and the arrows slide a piece."</p>
      <shortcuts.Sheet commands={commands}/>
    </details>
    <button class="primary" on.click={@is_open = false}>"Got it"</button>
  </dialog.Dialog>
}
