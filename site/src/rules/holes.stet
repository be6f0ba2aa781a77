// The holes that pieces leave in the figures. One may be half a cell off the grid, or anywhere in
// Dudeney's square.
import ./edge { Edge }
import ./grid { Point, twist }
import ./polygon { Polygon, edges, slid }
import ./room { Room }

// The ways to slide a shape so that it exactly fills a hole.
pub fn holes_for(shape: [Point], figures: [Polygon], pieces: [Polygon]) -> List<Point> {
  // A hole's sides run with a figure's, and against those of the pieces round it.
  walls = figures.flat_map(edges) + pieces.flat_map(edges).map(side => side.reversed())
  shifts = Set.of(walls.flat_map(wall => shape.map(corner => wall.from.minus(corner))))
  shifts.keys().filter(by => {
    hole = slid(shape, by)
    edges(hole).all(side => is_walled(side, walls)) and not pieces.any(it => lies_in(it, hole))
  })
}

// Whether walls run the whole length of the side, and in its direction.
fn is_walled(side: Edge, walls: [Edge]) -> Bool {
  stretches = walls
    .filter(wall => [wall.from, wall.to].all(end => twist(side.from, side.to, end) == 0))
    .map(wall => (progress(side, wall.from), progress(side, wall.to)))
  var reached = 0
  for (start, end) in stretches.sorted() {
    if start <= reached { reached = max(reached, end) }
  }

  reached >= progress(side, side.to)
}

// A number that grows along the side's line, from zero at its start.
fn progress(side: Edge, point: Point) -> Int {
  (along, reach) = (side.to.minus(side.from), point.minus(side.from))
  along.x * reach.x + along.y * reach.y
}

fn lies_in(piece: [Point], hole: [Point]) -> Bool {
  var room = Room(hole)
  room.admit(piece)
}
