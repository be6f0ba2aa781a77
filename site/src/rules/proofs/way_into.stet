// Why `way_into` need only try one shift for each turn: pieces that fill an outline have the same
// first corner as it has.
part of polygon

spec fn is_first_of_all(pieces: [Polygon], top: Point) -> Bool {
  (any piece in pieces { piece.has(top) }) and every piece in pieces {
    every corner in piece { not is_before(corner, top) }
  }
}

proof fn sides_join_corners(polygon: [Point]) {
  claim every side in sides_of(polygon) { polygon.has(side.from) and polygon.has(side.to) }
}

proof fn corner_has_two_sides(polygon: [Point], corner: Point) {
  require polygon.has(corner)
  claim any side in sides_of(polygon) { side.from == corner }
  claim any side in sides_of(polygon) { side.to == corner }

  if polygon.find(corner) is some(i) { prove sides_of(polygon)[i].from == corner }
}

proof fn seam_is_a_side(pieces: [Polygon], outline: [Point], seam: Edge) {
  claim seams(pieces, outline).has(seam)
    == (sides_of(outline).has(seam.reversed()) or any piece in pieces { sides_of(piece).has(seam) })
}

// If no piece had the outline's first corner, the side that leaves it would be a loose end.
proof fn some_piece_has_the_tip(pieces: [Polygon], outline: [Point], tip: Point) {
  require is_tiling(pieces, outline) and is_first(outline, tip)
  claim any piece in pieces { piece.has(tip) }

  seams_decide_filling(pieces, outline)
  if sides_of(outline).first_where(side => side.from == tip) is some(leaving) {
    seam_is_a_side(pieces, outline, leaving.reversed())
    edge.has_no_loose_end(seams(pieces, outline), leaving.reversed())
    if seams(pieces, outline)
          .first_where(it => it.from == tip and exact_twist(leaving.to, tip, it.to) == 0)
        is some(next) {
      seam_is_a_side(pieces, outline, next)
      prove exact_twist(next.to, tip, leaving.to) == 0

      // The outline turns at its tip, so the side that goes straight on is a piece's.
      prove not sides_of(outline).has(next.reversed())
    }
  }
}

// Directions from a first corner span less than half a turn, so they can be put in order.
proof fn clockwise_is_an_order(top: Point, a: Point, b: Point, c: Point) {
  require is_before(top, a) and is_before(top, b) and is_before(top, c)
  require exact_twist(top, a, b) >= 0 and exact_twist(top, b, c) > 0
  claim exact_twist(top, a, c) > 0

  prove exact_twist(top, a, c) * (b.y - top.y)
    == exact_twist(top, a, b) * (c.y - top.y) + exact_twist(top, b, c) * (a.y - top.y)
}

// Of the edges that arrive at a first corner, the one that comes from furthest clockwise.
spec fn last_arrival(edges: [Edge], top: Point) -> Edge? {
  newest = try edges.last()
  best = last_arrival(edges[..edges.size - 1], top)
  if newest.to != top or (best is some(it) and exact_twist(top, it.from, newest.from) <= 0) {
    best
  } else {
    newest
  }
}

proof fn no_arrival_is_later(edges: [Edge], top: Point) {
  require every it in edges {
    if it.to == top { is_before(top, it.from) }
  }

  claim if last_arrival(edges, top) is some(last) {
    edges.has(last) and last.to == top and every it in edges {
      if it.to == top { exact_twist(top, last.from, it.from) <= 0 }
    }
  } else {
    every it in edges { it.to != top }
  }

  if edges.last() is some(newest) {
    rest = edges[..edges.size - 1]
    no_arrival_is_later(rest, top)
    if last_arrival(rest, top) is some(best)
        and newest.to == top
        and exact_twist(top, best.from, newest.from) > 0 {
      prove every it in rest {
        if it.to == top { exact_twist(top, newest.from, it.from) <= 0 }
      } by {
        clockwise_is_an_order(top, best.from, newest.from, it.from)
      }
    }
  }
}

proof fn arrives_from_below(pieces: [Polygon], outline: [Point], top: Point, seam: Edge) {
  require is_tiling(pieces, outline) and is_first_of_all(pieces, top) and not outline.has(top)
  require seams(pieces, outline).has(seam) and seam.to == top
  claim is_before(top, seam.from)

  seam_is_a_side(pieces, outline, seam)
  sides_join_corners(outline)
  if pieces.first_where(it => sides_of(it).has(seam)) is some(piece) {
    prove is_first(piece, top)
    if sides_of(piece).first_where(side => side.from == top) is some(leaving) {
      prove exact_twist(seam.from, top, leaving.to) > 0
    }
  }
}

// Away from the outline, each piece at the top corner has a neighbor further clockwise.
proof fn has_a_later_arrival(pieces: [Polygon], outline: [Point], top: Point, seam: Edge) {
  require is_tiling(pieces, outline) and is_first_of_all(pieces, top) and not outline.has(top)
  require seams(pieces, outline).has(seam) and seam.to == top
  claim any it in seams(pieces, outline) {
    it.to == top and exact_twist(top, seam.from, it.from) > 0
  }

  arrives_from_below(pieces, outline, top, seam)
  seams_decide_filling(pieces, outline)
  edge.has_no_loose_end(seams(pieces, outline), seam)
  sides_join_corners(outline)
  next = seams(pieces, outline)
      .first_where(it => it.from == top and exact_twist(seam.from, top, it.to) == 0)
    else return
  seam_is_a_side(pieces, outline, next)
  neighbor = pieces.first_where(it => sides_of(it).has(next)) else return
  corner_has_two_sides(neighbor, top)
  prove is_first(neighbor, top)
  later = sides_of(neighbor).first_where(side => side.to == top) else return
  seam_is_a_side(pieces, outline, later)
  prove exact_twist(later.from, top, next.to) > 0
  clockwise_is_an_order(top, seam.from, next.to, later.from)
}

proof fn first_corners_agree(pieces: [Polygon], outline: [Point], top: Point, tip: Point) {
  require is_tiling(pieces, outline) and is_first_of_all(pieces, top) and is_first(outline, tip)
  claim top == tip

  some_piece_has_the_tip(pieces, outline, tip)
  if outline.has(top) { return }
  all = seams(pieces, outline)
  prove every seam in all {
    if seam.to == top { is_before(top, seam.from) }
  } by {
    arrives_from_below(pieces, outline, top, seam)
  }

  no_arrival_is_later(all, top)
  piece = pieces.first_where(it => it.has(top)) else return
  corner_has_two_sides(piece, top)
  if last_arrival(all, top) is some(last) { has_a_later_arrival(pieces, outline, top, last) }
}

proof fn shift_is_forced(
  grid: Grid,
  pieces: [Polygon],
  outline: [Point],
  way: Placement,
  laid: [Polygon],
  turn: Int,
  corners: [Point],
  top: Point,
  tip: Point,
) {
  require lays_as_one(grid, pieces, way, laid) and is_tiling(laid, outline)
  require way.turn.floor_mod(grid.steps) == turn
    and grid.lays(pieces.flatten(), Placement { turn }, corners)
  require is_first(corners, top) and is_first(outline, tip)
  claim way.shift.x == tip.x - top.x and way.shift.y == tip.y - top.y

  at = corners.find(top) else return
  source = pieces.flatten()[at]
  piece = pieces.find_where(it => it.has(source)) else return
  corner = pieces[piece].find(source) else return
  prove every i in 0..laid.size {
    every j in 0..laid[i].size { not is_before(laid[i][j], laid[piece][corner]) }
  } by {
    prove pieces.flatten().has(pieces[i][j])
  }

  first_corners_agree(laid, outline, laid[piece][corner], tip)
}

proof fn lands_in_one_place(
  grid: Grid,
  pieces: [Polygon],
  way: Placement,
  laid: [Polygon],
  other: [Polygon],
) {
  require lays_as_one(grid, pieces, way, laid) and lays_as_one(grid, pieces, way, other)
  claim laid == other
}
