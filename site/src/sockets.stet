// The places where corners meet, which the player presses to put hinges in and take them out.
import widgets/floating
import widgets/menus
import ./drawing { paint, pair_name, points_text, view_box }
import ./game
import ./motion/vector { Bounds, Vector, drawn }
import ./rules/board { Mark }
import ./rules/chain { Hinge }
import ./rules/grid { Point, cell_side }
import ./stray_taps

// A ring, where it is on the mat, and the hinges that could go there.
data Socket { at: Point, name: Text, hinges: List<Hinge>, is_in_outline: Bool }

live sockets = sockets_for(game.board.reachable_hinges(), is_in_outline: false)
  + sockets_for(game.board.matches(), is_in_outline: true)

// Each figure's rings are numbered from its top.
fn sockets_for(hinges: [Hinge], is_in_outline: Bool) -> List<Socket> {
  ending = if is_in_outline { " of the {game.puzzle.second.name}" } else { "" }
  points =
    Set.of(hinges.map(hinge => game.board.locate(hinge))).keys().sorted_by(at => (at.y, at.x))
  List.filled_by(points.size, i => Socket {
    at: points[i],
    name: "corner {i + 1}{ending}",
    hinges: hinges.filter(hinge => game.board.locate(hinge) == points[i]),
    is_in_outline,
  })
}

// Where three or more corners meet, a menu asks which two to pin.
var asking: Point? = none
live asked: Socket? = @sockets.first_where(socket => socket.at == @asking)

// The browser's Back button can change the puzzle while the menu is open.
task close_stale_menu {
  restart on game.board

  @asking = none
}

fn press(socket: Socket) {
  if socket.hinges is [only] { game.toggle(only) } else { @asking = socket.at }
}

fn id_of(socket: Socket) -> HtmlName { "socket-{socket.at.x}-{socket.at.y}" }

// Gives the focus to the outline's first ring.
pub fn focus_outline() {
  if @sockets.first_where(it => it.is_in_outline) is some(first) { Window.focus(id_of(first)) }
}

fn describe(hinge: Hinge) -> Text {
  verb = if game.board.chain.hinges.has(hinge) { "Unpin" } else { "Pin" }
  "{verb} {pair_name(hinge)}"
}

// A ring takes presses from a little way round it, but only up to halfway to the next ring.
fn room_round(at: Point) -> F64 {
  gaps = @sockets
    .filter(other => other.at != at)
    .map(other => Vector.of(game.board.chain.grid, other.at.minus(at)).length())
  (gaps.min() else F64(cell_side)) / 2.0
}

pub view Sockets() {
  for socket in @sockets key "{socket.at.x} {socket.at.y}" {
    Socket { at, name, hinges, .. } = socket
    place = Vector.of(game.board.chain.grid, at)
    room = room_round(at)
    purpose = if hinges is [only] { describe(only) } else { "Choose pieces to pin" }
    <g
      id={id_of(socket)}
      class="socket"
      class.used={hinges.any(hinge => game.board.chain.hinges.has(hinge))}
      role="button"
      tabindex="0"
      aria-label="{purpose} at {name}"
      aria-haspopup={if hinges.size > 1 { "menu" }}
      on.click={stray_taps.unless_stray(event, () => press(socket))}
      // Enter may still be down from the button that sent the focus here.
      on.keydown.enter.prevent={if not event.repeat { press(socket) }}
      on.keydown.space.prevent={press(socket)}
    >
      <circle class="reach" cx={place.x} cy={place.y} r={min(28.0, room)} style.--room="{room}px"/>
      <circle class="ring" cx={place.x} cy={place.y} r="11"/>
    </g>
  }
  if @asked is some(socket) { <AskedAbout hinges={socket.hinges}/> }
}

// An unseen box round the pieces that the menu asks about. The menu goes beside it.
view AskedAbout(hinges: [Hinge]) {
  laid = game.board.chain.laid(game.board.placements)
  corners = hinges.flat_map(hinge => laid[hinge.first] + laid[hinge.second])
  box = Bounds.around(drawn(game.board.chain.grid, corners), margin: 16.0)

  <rect
    id="asked-about"
    x={box.low.x}
    y={box.low.y}
    width={box.extent().x}
    height={box.extent().y}
    fill="none"
  />
}

pub view PairMenu() {
  socket = @asked else return
  chain = game.board.chain

  <menus.ContextMenu
    anchor={:element("#asked-about")}
    placement={floating.Placement { side: :right, align: :center }}
    popup_class="pair-menu"
    popup_label="Which two pieces?"
    on.close={@asking = none}
  >
    for hinge in socket.hinges key "{hinge.first} {hinge.second}" {
      would_make_ring = chain.are_joined(hinge.first, hinge.second) and not chain.hinges.has(hinge)
      <menus.MenuItem disabled={would_make_ring} on.click={game.toggle(hinge)}>
        <Pair hinge={hinge} is_in_outline={socket.is_in_outline}/>
        {describe(hinge)}
        if would_make_ring { " (already joined)" }
      </menus.MenuItem>
    }
  </menus.ContextMenu>
}

// A small map of the two pieces, so that nobody has to go by the names of colors.
view Pair(hinge: Hinge, is_in_outline: Bool) {
  grid = game.board.chain.grid
  figure = drawn(grid, if is_in_outline { game.board.outline } else { game.puzzle.first.outline })
  marks = if is_in_outline { game.fitted } else { game.board.homes() }

  <svg class="pair" viewBox={view_box(Bounds.around(figure))} aria-hidden="true">
    <polygon class="ground" points={points_text(figure)}/>
    for mark in marks {
      <polygon
        class="piece {paint(mark.piece).name}"
        class.lit={mark.piece == hinge.first or mark.piece == hinge.second}
        points={points_text(drawn(grid, mark.corners))}
      />
    }
  </svg>
}
