// The space that's left in an outline, as pieces are laid in it one at a time. It goes by sample
// points, of which every tile has one. A piece that's off the grid could poke between those, so its
// sides mustn't cross any others either. It guides the player, and never decides that they've won.
import ./edge { Edge }
import ./grid { Point, cell_side }
import ./polygon { bounds, covers, edges }

const spacing = cell_side / 4

pub type Room { free: Set<Point>, walls: List<Edge> }

pub fn Room.new(outline: [Point]) -> Room {
  Room { free: Set.of(samples(outline)), walls: edges(outline) }
}

// Takes up the piece's space, unless it sticks out or overlaps an earlier one.
pub fn Room.admit(edit self, piece: [Point]) -> Bool {
  needed = samples(piece)
  if not needed.all(point => @free.has(point)) { return false }
  sides = edges(piece)
  if sides.any(side => @walls.any(wall => side.cuts_across(wall))) { return false }
  for point in needed { @free.swap_remove(point) }
  @walls.extend(sides)
  true
}

pub fn samples(shape: [Point]) -> List<Point> {
  (low, high) = bounds(shape)
  var found = List<Point>()
  for row in low.y.floor_div(spacing)..=high.y.floor_div(spacing) {
    for column in low.x.floor_div(spacing)..=high.x.floor_div(spacing) {
      point = Point { x: column * spacing, y: row * spacing }
      if covers(shape, point) { found.push(point) }
    }
  }

  found
}
