// Edges that have a direction, and the proof that edges which cancel out enclose nothing.
import ./grid { Point, twist }

pub data Edge { from: Point, to: Point }

pub fn Edge.reversed(self) -> Edge { Edge { from: @to, to: @from } }

// How the edge crosses the ray that goes right from a point: 1 going down, -1 going up, or else 0.
pub fn Edge.crossing(self, point: Point) -> Int {
  claim result == ray_crossing(@from, @to, point)

  if @from.y <= point.y < @to.y and twist(@from, @to, point) > 0 { return 1 }
  if @to.y <= point.y < @from.y and twist(@from, @to, point) < 0 { return -1 }
  0
}

// Joins edges that follow each other along a line, and says if they all shrink to nothing.
pub fn cancel_out(edges: [Edge]) -> Bool {
  claim if result {
    every point: Point { winding(edges, point) == 0 }
  }

  var rest = edges.list()
  loop {
    invariant every point: Point { winding(rest, point) == winding(edges, point) }

    Edge { from, to } = rest.pop() else return true
    if from == to { continue }
    next =
      rest.find_where(edge => edge.from == to and twist(from, to, edge.to) == 0) else return false
    spec end = rest[next].to
    prove every point: Point {
      ray_crossing(from, to, point) + ray_crossing(to, end, point) == ray_crossing(from, end, point)
    } by {
      joining_adds(from, to, end, point)
    }

    rest[next].from = from
  }
}

// How many times the edges go clockwise round a point. For a polygon's, that's 1 inside it and 0
// outside.
pub spec fn winding(edges: [Edge], point: Point) -> Int {
  edges.sum(edge => ray_crossing(edge.from, edge.to, point))
}

spec fn ray_crossing(from: Point, to: Point, point: Point) -> Int {
  if from.y <= point.y < to.y and side(from, to, point) > 0 { return 1 }
  if to.y <= point.y < from.y and side(from, to, point) < 0 { return -1 }
  0
}

// Its sign says which side of a line the point is on.
spec fn side(from: Point, to: Point, point: Point) -> Int {
  opaque
  (to.x - from.x) * (point.y - from.y) - (to.y - from.y) * (point.x - from.x)
}

pub proof fn reversing_negates(edge: Edge, point: Point) {
  claim winding([edge.reversed()], point) == -winding([edge], point)
}

proof fn joining_adds(a: Point, b: Point, c: Point, point: Point) {
  require side(a, b, c) == 0
  claim ray_crossing(a, b, point) + ray_crossing(b, c, point) == ray_crossing(a, c, point)

  // Along one line, `side` grows in step with the height that an edge covers.
  prove side(a, b, point) + side(b, c, point) == side(a, c, point) + side(a, b, c)
  prove side(a, b, point) * (c.y - b.y) - side(b, c, point) * (b.y - a.y)
    == side(a, b, c) * (point.y - b.y)
}
