// Polygons, and the test of whether some of them fill another exactly.
import ./edge { Edge, Spot, are_closed, departure, departures, enclose_nothing, winding }
import ./grid { Grid, Placement, Point, cell_side, exact_twist, twist }

part proofs/fills
part proofs/way_into

// The corners of a piece or an outline, clockwise on the screen.
pub type Polygon = List<Point>

// A side goes from each corner to the next, and from the last to the first.
spec fn sides_of(polygon: [Point]) -> [Edge] {
  range_list(0, polygon.size)
    .map(i => Edge { from: polygon[i], to: polygon[if i + 1 < polygon.size { i + 1 } else { 0 }] })
}

pub fn edges(polygon: [Point]) -> List<Edge> {
  claim result == sides_of(polygon)

  List.filled_by(polygon.size, i => Edge { from: polygon[i], to: polygon[(i + 1) % polygon.size] })
}

pub fn slid(polygon: [Point], by: Point) -> Polygon { polygon.map(corner => corner.plus(by)) }

// A point on a side that two polygons share is covered by just one of them.
pub fn covers(polygon: [Point], point: Point) -> Bool {
  claim result == (winding(sides_of(polygon), Spot.at(point)) != 0)

  edges(polygon).sum(side => side.crossing(point)) != 0
}

// Whether the pieces cover the outline with no gap, no overlap and nothing sticking out. If they
// do, each stretch of a piece's side is matched by a neighbor's or by the outline's, and they all
// cancel.
pub fn fills(pieces: [Polygon], outline: [Point]) -> Bool {
  claim result == is_covered_once(pieces, outline)

  var sides = edges(outline).map(side => side.reversed())
  for i, piece in pieces {
    invariant sides == seams(pieces[..i], outline)

    sides.extend(edges(piece))
  }

  proof seams_decide_filling(pieces, outline)
  edge.cancel_out(sides)
}

// Whether two shapes cover just the same ground, from whichever corner each is listed.
pub fn has_same_ground(shape: Polygon, other: [Point]) -> Bool {
  claim result == is_covered_once([shape], other)

  fills([shape], other)
}

// Each spot in the outline is under one piece, and each spot outside it is under none.
pub spec fn is_covered_once(pieces: [Polygon], outline: [Point]) -> Bool {
  every spot: Spot { layers(pieces, spot) == winding(sides_of(outline), spot) }
}

spec fn layers(pieces: [Polygon], spot: Spot) -> Int {
  pieces.sum(piece => winding(sides_of(piece), spot))
}

// The least and the greatest x and y.
pub fn bounds(points: [Point]) -> (Point, Point) {
  var low = points[0], high = points[0]
  for point in points {
    low = Point { x: min(low.x, point.x), y: min(low.y, point.y) }
    high = Point { x: max(high.x, point.x), y: max(high.y, point.y) }
  }

  (low, high)
}

// The leftmost of the topmost points. It's always a corner of the shape that they make.
pub fn first_corner(points: [Point]) -> Point {
  claim is_first(points, result)

  points.min_by(point => (point.y, point.x)) else panic("a shape has no corners")
}

spec fn is_first(points: [Point], top: Point) -> Bool {
  points.has(top) and every point in points { not is_before(point, top) }
}

spec fn is_before(a: Point, b: Point) -> Bool { a.y < b.y or (a.y == b.y and a.x < b.x) }

// Whether it turns clockwise at its first corner, as every simple clockwise polygon does.
spec fn is_clockwise(polygon: [Point]) -> Bool {
  every arriving in sides_of(polygon) {
    every leaving in sides_of(polygon) {
      if arriving.to == leaving.from and is_first(polygon, arriving.to) {
        exact_twist(arriving.from, arriving.to, leaving.to) > 0
      }
    }
  }
}

pub spec fn is_tiling(pieces: [Polygon], outline: [Point]) -> Bool {
  is_covered_once(pieces, outline)
    and is_clockwise(outline)
    and every piece in pieces { is_clockwise(piece) }
}

// Whether `laid` is where the pieces land, when they're all moved in the same way.
pub spec fn lays_as_one(grid: Grid, pieces: [Polygon], way: Placement, laid: [Polygon]) -> Bool {
  laid.size == pieces.size and every i, piece in pieces { grid.lays(piece, way, laid[i]) }
}

// How to turn and slide the pieces, all as one, so that they fill the outline.
pub fn way_into(grid: Grid, pieces: [Polygon], outline: [Point]) -> Placement? {
  claim if result is some(way) {
    any laid: List<Polygon> {
      lays_as_one(grid, pieces, way, laid) and is_covered_once(laid, outline)
    }
  }

  // If there's a way, it finds one.
  claim every way: Placement {
    if is_way_into(grid, pieces, outline, way) { result is not none }
  }

  for turn in 0..grid.steps {
    invariant every other: Placement {
      if is_way_into(grid, pieces, outline, other) { other.turn.floor_mod(grid.steps) >= turn }
    }

    corners = grid.place_all(pieces.flatten(), Placement { turn })
    (top, tip) = (first_corner(corners), first_corner(outline))
    way = Placement { turn, shift: tip.minus(top) }
    moved = pieces.map(piece => grid.place_all(piece, way))
    prove lays_as_one(grid, pieces, way, moved)
    if fills(moved, outline) { return way }
    prove every other: Placement {
      every laid: List<Polygon> {
        if lays_as_one(grid, pieces, other, laid) and is_tiling(laid, outline) {
          other.turn.floor_mod(grid.steps) != turn
        }
      }
    } by {
      shift_is_forced(grid, pieces, outline, other, laid, turn, corners, top, tip)
      lands_in_one_place(grid, pieces, way, laid, moved)
    }
  }

  none
}

pub spec fn is_way_into(grid: Grid, pieces: [Polygon], outline: [Point], way: Placement) -> Bool {
  any laid: List<Polygon> {
    lays_as_one(grid, pieces, way, laid) and is_tiling(laid, outline)
  }
}

// Reads a polygon such as "00 20 02", in which each corner is an x and a y in whole cells.
pub fn sketch(corners: Str) -> Polygon {
  corners.words().list().map(word => Point { x: cells(word[0]), y: cells(word[1]) })
}

fn cells(digit: u8) -> Int {
  cell_side * (digit.to_digit(10) else panic("a corner isn't two digits"))
}
