// Why edges that enclose nothing always cancel out. Take four spots very near a corner, on both
// sides of a line through it, and just before and after the corner. Their windings differ by the
// number of edges that stop at that corner along the line, less those that start there.
part of edge

// A line through a corner, with a direction that points down, or else right.
spec data Line { corner: Point, x: Int, y: Int } where y > 0 or (y == 0 and x > 0)

spec fn Line.through(corner: Point, other: Point) -> Line {
  require corner != other

  (x, y) = (other.x - corner.x, other.y - corner.y)
  if y > 0 or (y == 0 and x > 0) { Line { corner, x, y } } else { Line { corner, x: -x, y: -y } }
}

spec fn Line.has(self, point: Point) -> Bool {
  (point.x - @corner.x) * @y == (point.y - @corner.y) * @x
}

// As `departure` from the line's corner, but only for an edge that lies along the line.
spec fn Line.departure(self, edge: Edge) -> Int {
  if @has(edge.from) and @has(edge.to) { departure(edge, @corner) } else { 0 }
}

// The way from a corner to a spot near it: a small step, and then a far smaller one aside.
spec data Nudge { x: Int, y: Int, aside_x: Int, aside_y: Int }

spec fn Line.nudge(self, is_ahead: Bool, aside: Int) -> Nudge {
  (x, y) = if is_ahead { (@x, @y) } else { (-@x, -@y) }
  if @y == 0 {
    Nudge { x, y, aside_x: 0, aside_y: aside }
  } else {
    Nudge { x, y, aside_x: aside, aside_y: 0 }
  }
}

// The first step is divided by `zoom`, and the second by its square.
spec fn Nudge.spot(self, corner: Point, zoom: Int) -> Spot {
  require zoom > 0

  Spot {
    x: blend(corner.x, @x, @aside_x, zoom),
    y: blend(corner.y, @y, @aside_y, zoom),
    scale: zoom * zoom,
  }
}

spec fn blend(large: Int, small: Int, tiny: Int, zoom: Int) -> Int {
  large * zoom * zoom + small * zoom + tiny
}

spec fn leading(large: Int, small: Int, tiny: Int) -> Int {
  if large != 0 { large } else if small != 0 { small } else { tiny }
}

proof fn leading_term_decides(large: Int, small: Int, tiny: Int, zoom: Int) {
  require zoom > magnitude(small) + magnitude(tiny)
  claim (blend(large, small, tiny, zoom) > 0) == (leading(large, small, tiny) > 0)
  claim (blend(large, small, tiny, zoom) < 0) == (leading(large, small, tiny) < 0)
}

spec fn magnitude(number: Int) -> Int { max(number, -number) }

// How much `side` grows with a step of (x, y).
spec fn Edge.across(self, x: Int, y: Int) -> Int { (@to.x - @from.x) * y - (@to.y - @from.y) * x }

// What `ray_crossing` settles on as the zoom grows.
spec fn Nudge.crossing(self, corner: Point, edge: Edge) -> Int {
  opaque
  is_past_start = leading(corner.y - edge.from.y, @y, @aside_y) >= 0
  is_past_end = leading(corner.y - edge.to.y, @y, @aside_y) >= 0
  offset = edge.across(corner.x - edge.from.x, corner.y - edge.from.y)
  lean = leading(offset, edge.across(@x, @y), edge.across(@aside_x, @aside_y))
  if is_past_start and not is_past_end and lean > 0 { return 1 }
  if is_past_end and not is_past_start and lean < 0 { return -1 }
  0
}

spec fn Nudge.zoom_needed(self, edge: Edge) -> Int {
  opaque

  claim result >= 0

  magnitude(@y)
    + magnitude(@aside_y)
    + magnitude(edge.across(@x, @y))
    + magnitude(edge.across(@aside_x, @aside_y))
}

proof fn crossing_settles(nudge: Nudge, corner: Point, edge: Edge, zoom: Int) {
  require zoom > nudge.zoom_needed(edge)
  claim ray_crossing(edge.from, edge.to, nudge.spot(corner, zoom)) == nudge.crossing(corner, edge)

  offset = edge.across(corner.x - edge.from.x, corner.y - edge.from.y)
  (small, tiny) = (edge.across(nudge.x, nudge.y), edge.across(nudge.aside_x, nudge.aside_y))
  prove side(edge.from, edge.to, nudge.spot(corner, zoom)) == blend(offset, small, tiny, zoom)

  // A crossing goes by three signs: the side of the edge, and the height against each end.
  leading_term_decides(offset, small, tiny, zoom)
  leading_term_decides(corner.y - edge.from.y, nudge.y, nudge.aside_y, zoom)
  leading_term_decides(corner.y - edge.to.y, nudge.y, nudge.aside_y, zoom)
}

spec fn Nudge.winding(self, corner: Point, edges: [Edge]) -> Int {
  edges.sum(edge => @crossing(corner, edge))
}

proof fn winding_settles(nudge: Nudge, corner: Point, edges: [Edge]) {
  require enclose_nothing(edges)
  claim nudge.winding(corner, edges) == 0

  zoom = 1 + edges.sum(edge => nudge.zoom_needed(edge))
  spot = nudge.spot(corner, zoom)
  prove every edge in edges {
    ray_crossing(edge.from, edge.to, spot) == nudge.crossing(corner, edge)
  } by {
    crossing_settles(nudge, corner, edge, zoom)
  }
}

// The rays are level, so a level line's four spots see the edges that aren't on it.
proof fn four_spots_see_an_edge(line: Line, edge: Edge) {
  claim line.nudge(is_ahead: true, -1).crossing(line.corner, edge)
      - line.nudge(is_ahead: true, 1).crossing(line.corner, edge)
      - line.nudge(is_ahead: false, -1).crossing(line.corner, edge)
      + line.nudge(is_ahead: false, 1).crossing(line.corner, edge)
    == if line.y == 0 {
      departure(edge, line.corner) - line.departure(edge)
    } else {
      line.departure(edge)
    }
}

proof fn four_spots_see_all_edges(line: Line, edges: [Edge]) {
  spec along = edges.sum(edge => line.departure(edge))
  claim line.nudge(is_ahead: true, -1).winding(line.corner, edges)
      - line.nudge(is_ahead: true, 1).winding(line.corner, edges)
      - line.nudge(is_ahead: false, -1).winding(line.corner, edges)
      + line.nudge(is_ahead: false, 1).winding(line.corner, edges)
    == if line.y == 0 { departures(edges, line.corner) - along } else { along }

  if edges.last() is some(last) {
    four_spots_see_an_edge(line, last)
    four_spots_see_all_edges(line, edges[..edges.size - 1])
  }
}

proof fn line_is_balanced(line: Line, edges: [Edge]) {
  require are_closed(edges) and enclose_nothing(edges)
  claim edges.sum(edge => line.departure(edge)) == 0

  four_spots_see_all_edges(line, edges)
  winding_settles(line.nudge(is_ahead: true, -1), line.corner, edges)
  winding_settles(line.nudge(is_ahead: true, 1), line.corner, edges)
  winding_settles(line.nudge(is_ahead: false, -1), line.corner, edges)
  winding_settles(line.nudge(is_ahead: false, 1), line.corner, edges)
}

// Where one edge stops, another starts along the same line.
pub proof fn has_no_loose_end(edges: [Edge], edge: Edge) {
  require are_closed(edges) and enclose_nothing(edges) and edges.has(edge) and edge.from != edge.to
  claim any next in edges {
    next.from == edge.to and exact_twist(edge.from, edge.to, next.to) == 0
  }

  line = Line.through(edge.to, edge.from)
  line_is_balanced(line, edges)

  // This edge counts against a total of zero, so another has to count for it.
  prove line.departure(edge) == -1
  prove any next in edges { line.departure(next) > 0 }
}
