// The cutting mat, with both figures and the chain on it.
import ./camera
import ./drawing { Hinges, paint, points_text, view_box }
import ./game
import ./hand { Direction }
import ./motion/vector { Bounds, Vector, drawn }
import ./rules/board { Mark }
import ./rules/chain { Hinge }
import ./rules/grid { Grid, Point }
import ./sockets { Sockets }
import ./stray_taps

live grid = game.board.chain.grid

// The first figure's places for the pieces that are away. In a loop, they all come and go.
live vacated = game.board.homes().filter(
  it => not game.board.is_home(it.piece) or hand.held == it.piece or game.ending is not none
)

pub view Mat() {
  <svg
    class="mat"
    viewBox={view_box(camera.bounds)}
    role="group"
    aria-label="The mat"
    on.pointerdown={stray_taps.watch(event)}
  >
    <Ruling grid={@grid}/>
    <Outline kind="first-figure" name={game.puzzle.first.name} corners={game.puzzle.first.outline}/>
    <Outline kind="second-figure" name={game.puzzle.second.name} corners={game.board.outline}/>
    <Marks kind="vacated" marks={@vacated}/>
    <Marks kind="trace" marks={game.board.traces}/>
    <Marks kind="hinted" marks={game.hinted}/>
    <g class="pieces">
      for piece, corners in game.rig.shapes(camera.pose) key piece {
        if game.ending is none {
          <Piece piece={piece} points={points_text(corners)}/>
        } else {
          <polygon class="piece {paint(piece).name}" points={points_text(corners)}/>
        }
      }
    </g>
    <Hinges rig={game.rig} pose={camera.pose}/>
    if game.ending is none {
      <Beacon/>
      <Sockets/>
    }
  </svg>
}

view Piece(piece: Int, points: Str) {
  live is_settled = game.board.is_home(piece) or game.fitted.any(mark => mark.piece == piece)

  <polygon
    class="piece {paint(piece).name}"
    class.adrift={not @is_settled or hand.held == piece}
    points={points}
    role="button"
    tabindex="0"
    aria-label="The {paint(piece).name} piece"
    on.focus={hand.choose(piece)}
    on.keydown={press_key(piece, event)}
    on.pointerdown={if event.button == 0 { hand.grab(piece, event.id, camera.point_of(event)) }}
    on.pointermove={if hand.held == piece { hand.move(event.id, camera.point_of(event)) }}
    on.pointerup={hand.release(event.id, direction_for(event.shift))}
    on.pointercancel={hand.lose(event.id)}
  />
}

fn direction_for(is_shift_down: Bool) -> Direction {
  if is_shift_down { :left } else { :right }
}

fn press_key(piece: Int, event: KeyEvent) {
  if event.ctrl or event.alt or event.meta { return }
  match event.key {
    "Enter" | " " => hand.turn(piece, direction_for(event.shift))
    "ArrowLeft" => hand.slide(piece, -1, 0)
    "ArrowRight" => hand.slide(piece, 1, 0)
    "ArrowUp" => hand.slide(piece, 0, -1)
    "ArrowDown" => hand.slide(piece, 0, 1)
    "Escape" => hand.cancel()
    else => return
  }

  event.prevent_default()
}

view Ruling(grid: Grid) {
  <defs>
    <pattern id="square" width="100" height="100" patternUnits="userSpaceOnUse">
      <path class="ruling" d="M0 0H100V100H0Z"/>
    </pattern>
    <pattern id="triangular" width="100" height="173.205" patternUnits="userSpaceOnUse">
      <path class="ruling" d="M0 0H100L0 173.205H100ZM0 86.603H100"/>
    </pattern>
  </defs>
  <rect
    x="-5000"
    y="-5000"
    width="10000"
    height="10000"
    fill={if grid == :square { "url(#square)" } else { "url(#triangular)" }}
  />
}

view Outline(kind: Literal, name: Str, corners: [Point]) {
  shape = drawn(@grid, corners)
  bounds = Bounds.around(shape)

  <polygon class={kind} points={points_text(shape)}/>
  <text class="caption" x={bounds.middle().x} y={bounds.high.y + 55.0}>{name}</text>
}

view Marks(kind: Literal, marks: [Mark]) {
  for mark in marks {
    <polygon
      class="{kind} {paint(mark.piece).name}"
      points={points_text(drawn(@grid, mark.corners))}
    />
  }
}

// Marks the corner that the sentence under the mat is about.
view Beacon() {
  hinge = marked_hinge() else return
  place = Vector.of(@grid, game.board.locate(hinge))

  <circle class="beacon" cx={place.x} cy={place.y} r="30"/>
}

fn marked_hinge() -> Hinge? {
  match try game.remark {
    :hint(hint) if hint.clue is :pin(hinge) | :unpin(hinge) => hinge
    :in_the_way(hinge) => hinge
    else => none
  }
}
