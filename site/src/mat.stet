// The cutting mat, with both figures and the chain on it.
import ./drawing { Hinges, paint, points_text, view_box }
import ./game
import ./motion/vector { Bounds, drawn }
import ./rules/grid { Grid, Point }
import ./sockets { Sockets }

live grid = game.board.chain.grid

pub view Mat() {
  live pose = game.rig.pose(game.board.placements)

  <svg class="mat" viewBox={view_box(game.scene)} role="group" aria-label="The mat">
    <Ruling grid={@grid}/>
    <Outline kind="first-figure" name={game.puzzle.first.name} corners={game.puzzle.first.outline}/>
    <Outline kind="second-figure" name={game.puzzle.second.name} corners={game.board.outline}/>
    <g class="pieces">
      for piece, corners in game.rig.shapes(@pose) key piece {
        <polygon class="piece {paint(piece).name}" points={points_text(corners)}/>
      }
    </g>
    <Hinges rig={game.rig} pose={@pose}/>
    <Sockets/>
  </svg>
}

view Ruling(grid: Grid) {
  <defs>
    <pattern id="square" width="100" height="100" patternUnits="userSpaceOnUse">
      <path class="ruling" d="M0 0H100V100H0Z"/>
    </pattern>
    <pattern id="triangular" width="100" height="173.205" patternUnits="userSpaceOnUse">
      <path class="ruling" d="M0 0H100L0 173.205H100ZM0 86.603H100"/>
    </pattern>
  </defs>
  <rect
    x="-5000"
    y="-5000"
    width="10000"
    height="10000"
    fill={if grid == :square { "url(#square)" } else { "url(#triangular)" }}
  />
}

view Outline(kind: Literal, name: Str, corners: [Point]) {
  shape = drawn(@grid, corners)
  bounds = Bounds.around(shape)

  <polygon class={kind} points={points_text(shape)}/>
  <text class="caption" x={bounds.middle().x} y={bounds.high.y + 55.0}>{name}</text>
}
