// Edges that have a direction, and the test of whether some of them enclose nothing.
import ./grid { Point, exact_twist, twist }

part proofs/cancel_out

pub data Edge { from: Point, to: Point }

// The place at (x / scale, y / scale). Any gap or overlap has some of these in it, however thin it
// is.
pub spec data Spot { x: Int, y: Int, scale: Int } where scale > 0

pub spec fn Spot.at(point: Point) -> Spot { Spot { x: point.x, y: point.y, scale: 1 } }

pub fn Edge.reversed(self) -> Edge { Edge { from: @to, to: @from } }

// How the edge crosses the ray that goes right from a point: 1 going down, -1 going up, or else 0.
pub fn Edge.crossing(self, point: Point) -> Int {
  claim result == ray_crossing(@from, @to, Spot.at(point))

  if @from.y <= point.y < @to.y and twist(@from, @to, point) > 0 { return 1 }
  if @to.y <= point.y < @from.y and twist(@from, @to, point) < 0 { return -1 }
  0
}

// Whether each passes right through the other. Edges that only touch don't.
pub fn Edge.cuts_across(self, other: Edge) -> Bool {
  @parts_ends_of(other) and other.parts_ends_of(self)
}

fn Edge.parts_ends_of(self, other: Edge) -> Bool {
  (start, end) = (twist(@from, @to, other.from), twist(@from, @to, other.to))
  start < 0 < end or end < 0 < start
}

// Joins edges that follow each other along a line, and says if they all shrink to nothing.
pub fn cancel_out(edges: [Edge]) -> Bool {
  claim if result { enclose_nothing(edges) }
  claim if are_closed(edges) and enclose_nothing(edges) { result }

  var rest = edges.list()
  loop {
    invariant every spot: Spot { winding(rest, spot) == winding(edges, spot) }
    invariant every point: Point { departures(rest, point) == departures(edges, point) }

    proof if are_closed(edges)
        and enclose_nothing(edges)
        and rest.last() is some(last)
        and last.from != last.to {
      has_no_loose_end(rest, last)
    }

    Edge { from, to } = rest.pop() else return true
    if from == to { continue }
    next =
      rest.find_where(edge => edge.from == to and twist(from, to, edge.to) == 0) else return false
    spec end = rest[next].to
    prove every spot: Spot {
      ray_crossing(from, to, spot) + ray_crossing(to, end, spot) == ray_crossing(from, end, spot)
    } by {
      joining_adds(from, to, end, spot)
    }

    rest[next].from = from
  }
}

// How many times the edges go clockwise round a spot. For a polygon's, that's 1 inside it and 0
// outside.
pub spec fn winding(edges: [Edge], spot: Spot) -> Int {
  edges.sum(edge => ray_crossing(edge.from, edge.to, spot))
}

pub spec fn enclose_nothing(edges: [Edge]) -> Bool {
  every spot: Spot { winding(edges, spot) == 0 }
}

// Whether as many edges leave each point as arrive there, as a polygon's sides do.
pub spec fn are_closed(edges: [Edge]) -> Bool {
  every point: Point { departures(edges, point) == 0 }
}

pub spec fn departures(edges: [Edge], point: Point) -> Int {
  edges.sum(edge => departure(edge, point))
}

pub spec fn departure(edge: Edge, point: Point) -> Int {
  (if edge.from == point { 1 } else { 0 }) - (if edge.to == point { 1 } else { 0 })
}

spec fn ray_crossing(from: Point, to: Point, spot: Spot) -> Int {
  if from.y * spot.scale <= spot.y < to.y * spot.scale and side(from, to, spot) > 0 { return 1 }
  if to.y * spot.scale <= spot.y < from.y * spot.scale and side(from, to, spot) < 0 { return -1 }
  0
}

// Its sign says which side of a line the spot is on.
spec fn side(from: Point, to: Point, spot: Spot) -> Int {
  opaque
  (to.x - from.x) * (spot.y - from.y * spot.scale)
    - (to.y - from.y) * (spot.x - from.x * spot.scale)
}

pub proof fn reversing_negates(edge: Edge, spot: Spot) {
  claim winding([edge.reversed()], spot) == -winding([edge], spot)
}

proof fn joining_adds(a: Point, b: Point, c: Point, spot: Spot) {
  require side(a, b, Spot.at(c)) == 0
  claim ray_crossing(a, b, spot) + ray_crossing(b, c, spot) == ray_crossing(a, c, spot)

  // Along one line, `side` grows in step with the height that an edge covers.
  prove side(a, b, spot) + side(b, c, spot) == side(a, c, spot) + side(a, b, Spot.at(c))
  prove side(a, b, spot) * (c.y - b.y) - side(b, c, spot) * (b.y - a.y)
    == side(a, b, Spot.at(c)) * (spot.y - b.y * spot.scale)
}
