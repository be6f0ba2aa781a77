import ./classic { triangle_to_square }
import ./grid { Grid, Placement, twist }
import ./polygon { Polygon, edges, sketch }

test "a piece is admitted only where there's still room" {
  var room = Room(sketch("00 11 20 22 02"))
  expect not room.admit(sketch("00 20 22"))
  expect room.admit(sketch("00 22 02"))
  expect not room.admit(sketch("20 22 02"))
  expect room.admit(sketch("20 22 11"))
}

// These two are only right for convex shapes, which Dudeney's all are.
fn is_inside(piece: [Point], outline: [Point]) -> Bool {
  edges(outline).all(side => piece.all(corner => twist(side.from, side.to, corner) >= 0))
}

fn is_beyond_a_side(piece: [Point], other: [Point]) -> Bool {
  edges(other).any(side => piece.all(corner => twist(side.from, side.to, corner) <= 0))
}

// Where a piece can come to rest in or near the square: on the grid, or in one of its corners.
fn resting_places(piece: [Point], square: [Point]) -> List<Polygon> {
  var places = List<Placement>()
  for turn in 0..4 {
    places.extend(piece.flat_map(from => square.map(to => Grid.square.taking(from, to, turn))))
    for x in -4..=8 {
      for y in -4..=8 {
        places.push(Placement { turn, shift: Point { x: 100 * x, y: 100 * y } })
      }
    }
  }

  places.map(place => Grid.square.place_all(piece, place))
}

test "off the grid too, a piece is admitted just when it's inside and overlaps no other" {
  set_time_limit(120s)
  classic = triangle_to_square()
  square = classic.second.outline
  places = classic.chain.pieces.flat_map(piece => resting_places(piece, square))
  inside = places.filter(piece => is_inside(piece, square))
  expect inside.size > 50
  for piece in places {
    var room = Room(square)
    expect room.admit(piece) == is_inside(piece, square)
  }

  for first in inside {
    for second in inside {
      var room = Room(square)
      expect room.admit(first)
      are_apart = is_beyond_a_side(first, second) or is_beyond_a_side(second, first)
      expect room.admit(second) == are_apart
    }
  }
}
