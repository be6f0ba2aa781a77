// Why pieces fill an outline exactly when their sides cancel its own.
part of polygon

// The outline's sides backward, and then each piece's sides.
spec fn seams(pieces: [Polygon], outline: [Point]) -> [Edge] {
  backward(sides_of(outline)) + pieces.flat_map(piece => sides_of(piece))
}

spec fn backward(sides: [Edge]) -> [Edge] { sides.map(side => side.reversed()) }

proof fn sides_are_closed(polygon: [Point], point: Point) {
  claim departures(sides_of(polygon), point) == 0

  if polygon.size > 0 { sides_make_a_path(polygon, point, polygon.size) }
}

proof fn sides_make_a_path(polygon: [Point], point: Point, count: Int) {
  require 0 < count <= polygon.size

  spec sides = sides_of(polygon)
  claim departures(sides[..count], point)
    == departure(Edge { from: polygon[0], to: sides[count - 1].to }, point)

  if count > 1 { sides_make_a_path(polygon, point, count - 1) }
}

proof fn backward_negates(sides: [Edge], point: Point, spot: Spot) {
  claim departures(backward(sides), point) == -departures(sides, point)
  claim winding(backward(sides), spot) == -winding(sides, spot)

  if sides.last() is some(last) {
    edge.reversing_negates(last, spot)
    backward_negates(sides[..sides.size - 1], point, spot)
  }
}

proof fn seams_add_up(pieces: [Polygon], outline: [Point], point: Point, spot: Spot) {
  claim departures(seams(pieces, outline), point) == 0
  claim winding(seams(pieces, outline), spot)
    == layers(pieces, spot) - winding(sides_of(outline), spot)

  if pieces.last() is some(last) {
    sides_are_closed(last, point)
    seams_add_up(pieces[..pieces.size - 1], outline, point, spot)
    prove seams(pieces, outline) == seams(pieces[..pieces.size - 1], outline) + sides_of(last)
  } else {
    // Only the outline's own sides are left.
    sides_are_closed(outline, point)
    backward_negates(sides_of(outline), point, spot)
  }
}

proof fn seams_decide_filling(pieces: [Polygon], outline: [Point]) {
  claim are_closed(seams(pieces, outline))
  claim enclose_nothing(seams(pieces, outline)) == is_covered_once(pieces, outline)

  prove every point: Point { departures(seams(pieces, outline), point) == 0 } by {
    seams_add_up(pieces, outline, point, Spot.at(point))
  }

  prove every spot: Spot {
    winding(seams(pieces, outline), spot) == layers(pieces, spot) - winding(sides_of(outline), spot)
  } by {
    seams_add_up(pieces, outline, Point {}, spot)
  }
}
