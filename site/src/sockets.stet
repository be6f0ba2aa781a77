// The places where corners meet, which the player presses to put hinges in and take them out.
import widgets/menus
import ./drawing { paint, pair_name, points_text, view_box }
import ./game
import ./motion/vector { Bounds, Vector, drawn }
import ./rules/chain { Hinge }
import ./rules/grid { Point, cell_side }

// A ring, where it is on the mat, and the hinges that could go there.
data Socket { at: Point, name: Text, hinges: List<Hinge> }

live sockets = sockets_for(game.board.reachable_hinges(), "")
  + sockets_for(game.board.matches(), " of the {game.puzzle.second.name}")

// Each figure's rings are numbered from its top.
fn sockets_for(hinges: [Hinge], ending: Str) -> List<Socket> {
  points =
    Set.of(hinges.map(hinge => game.board.locate(hinge))).keys().sorted_by(at => (at.y, at.x))
  List.filled_by(points.size, i => Socket {
    at: points[i],
    name: "corner {i + 1}{ending}",
    hinges: hinges.filter(hinge => game.board.locate(hinge) == points[i]),
  })
}

// Where three or more corners meet, a menu asks which two to pin.
var asking: Point? = none

// The browser's Back button can change the puzzle while the menu is open.
task close_stale_menu {
  restart on game.board

  @asking = none
}

fn press(socket: Socket) {
  if socket.hinges is [only] { game.toggle(only) } else { @asking = socket.at }
}

fn describe(hinge: Hinge) -> Text {
  verb = if game.board.chain.hinges.has(hinge) { "Unpin" } else { "Pin" }
  "{verb} {pair_name(hinge)}"
}

// A ring takes presses from a little way round it, but only up to halfway to the next ring.
fn room_round(at: Point) -> F64 {
  gaps = @sockets
    .filter(other => other.at != at)
    .map(other => Vector.of(game.board.chain.grid, other.at.minus(at)).length())
  (gaps.min() else F64(cell_side)) / 2.0
}

pub view Sockets() {
  for socket in @sockets key "{socket.at.x} {socket.at.y}" {
    Socket { at, name, hinges } = socket
    place = Vector.of(game.board.chain.grid, at)
    room = room_round(at)
    purpose = if hinges is [only] { describe(only) } else { "Choose pieces to pin" }
    <g
      id="socket-{at.x}-{at.y}"
      class="socket"
      class.used={hinges.any(hinge => game.board.chain.hinges.has(hinge))}
      role="button"
      tabindex="0"
      aria-label="{purpose} at {name}"
      aria-haspopup={if hinges.size > 1 { "menu" }}
      on.click={press(socket)}
      on.keydown.enter.prevent={press(socket)}
      on.keydown.space.prevent={press(socket)}
    >
      <circle class="reach" cx={place.x} cy={place.y} r={min(28.0, room)} style.--room="{room}px"/>
      <circle class="ring" cx={place.x} cy={place.y} r="11"/>
    </g>
  }
}

pub view PairMenu() {
  at = @asking else return
  socket = @sockets.first_where(it => it.at == at) else return
  chain = game.board.chain

  <menus.ContextMenu
    anchor={:element("#socket-{at.x}-{at.y}")}
    popup_label="Which two pieces?"
    on.close={@asking = none}
  >
    for hinge in socket.hinges key "{hinge.first} {hinge.second}" {
      would_make_ring = chain.are_joined(hinge.first, hinge.second) and not chain.hinges.has(hinge)
      <menus.MenuItem disabled={would_make_ring} on.click={game.toggle(hinge)}>
        <Pair hinge={hinge}/>
        {describe(hinge)}
        if would_make_ring { " (already joined)" }
      </menus.MenuItem>
    }
  </menus.ContextMenu>
}

// A small map of the two pieces, so that nobody has to go by the names of colors.
view Pair(hinge: Hinge) {
  shapes = game.board.chain.pieces.map(piece => drawn(game.board.chain.grid, piece))

  <svg class="pair" viewBox={view_box(Bounds.around(shapes.flatten()))} aria-hidden="true">
    for piece, corners in shapes key piece {
      <polygon
        class="piece {paint(piece).name}"
        class.lit={piece == hinge.first or piece == hinge.second}
        points={points_text(corners)}
      />
    }
  </svg>
}
