// The space that's left in an outline, as pieces are laid in it one at a time. It goes by sample
// points, of which every tile has one. It guides the player, and never decides that they've won.
import ./grid { Point, cell_side }
import ./polygon { bounds, covers }

const spacing = cell_side / 4

pub type Room { free: Set<Point> }

pub fn Room.new(outline: [Point]) -> Room { Room { free: Set.of(samples(outline)) } }

// Takes up the piece's space, unless it sticks out or overlaps an earlier one.
pub fn Room.admit(edit self, piece: [Point]) -> Bool {
  needed = samples(piece)
  if not needed.all(point => @free.has(point)) { return false }
  for point in needed { @free.swap_remove(point) }
  true
}

fn samples(shape: [Point]) -> List<Point> {
  (low, high) = bounds(shape)
  var found = List<Point>()
  for row in low.y.floor_div(spacing)..=high.y.floor_div(spacing) {
    for column in low.x.floor_div(spacing)..=high.x.floor_div(spacing) {
      point = Point { x: column * spacing, y: row * spacing }
      if covers(shape, point) { found.push(point) }
    }
  }

  found
}
