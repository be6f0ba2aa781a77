// When two solutions count as one. Many addresses open puzzles that look the same, though a figure
// may be at other coordinates, and a shape's corners may be listed from another of them.
import ./chain { Chain, Hinge, piece_numbers }
import ./dissection { Dissection }
import ./grid { Point }
import ./polygon { slid }
import ./puzzles { Code }

// Keeps the first of any that are the same.
pub fn each_once(solutions: [(Code, Dissection)]) -> List<(Code, Dissection)> {
  claim every later in 0..result.size {
    every earlier in 0..later { not are_same(result[earlier].1, result[later].1) }
  }

  claim loses_none(solutions, result) and every kept in result { solutions.has(kept) }

  var distinct = List<(Code, Dissection)>()
  for i, it in solutions {
    invariant loses_none(solutions[..i], distinct)
    invariant every kept in distinct { solutions[..i].has(kept) }

    if not distinct.any(kept => are_same(kept.1, it.1)) { distinct.push(it) }
  }

  distinct
}

// Whether a solution is left out only for an earlier one that's the same, and that's kept.
spec fn loses_none(solutions: [(Code, Dissection)], kept: [(Code, Dissection)]) -> Bool {
  every i, it in solutions {
    kept.has(it) or any earlier in 0..i {
      kept.has(solutions[earlier]) and are_same(solutions[earlier].1, it.1)
    }
  }
}

pub fn are_same(one: Dissection, other: Dissection) -> Bool {
  // Each figure may have slid by any amount, so long as the first takes its pieces and hinges
  // along.
  claim result
    == (one.first.name == other.first.name
      and one.second.name == other.second.name
      and (any by: Point { starts_as(one, other, by) })
      and (any by: Point { slides_onto(one.second.outline, other.second.outline, by) })
      and close_alike(one, other))

  one.first.name == other.first.name
    and one.second.name == other.second.name
    and shifts(one.first.outline, other.first.outline)
      .any(by => have_same_chain(one.chain, other.chain, by))
    and shifts(one.second.outline, other.second.outline).first() is not none
    and close_alike(one, other)
}

// Whether the first figure, each piece and each hinge are the other's, once they've slid this far.
spec fn starts_as(one: Dissection, other: Dissection, by: Point) -> Bool {
  slides_onto(one.first.outline, other.first.outline, by)
    and is_same_chain(one.chain, other.chain, by)
}

spec fn is_same_chain(one: Chain, other: Chain, by: Point) -> Bool {
  one.grid == other.grid
    and one.pieces.size == other.pieces.size
    and (every piece, corners in one.pieces { slides_onto(corners, other.pieces[piece], by) })
    and every hinge in one.hinges {
      any twin in other.hinges {
        twin.first == hinge.first
          and twin.second == hinge.second
          and lands_on(hinge.at, twin.at, by)
      }
    }
}

spec fn slides_onto(shape: [Point], other: [Point], by: Point) -> Bool {
  shape.size == other.size and any start in 0..other.size { lines_up(shape, other, by, start) }
}

// Whether the corners land on the other's in order, beginning with this one.
spec fn lines_up(shape: [Point], other: [Point], by: Point, start: Int) -> Bool {
  every i, corner in shape { lands_on(corner, (other[start..] + other[..start])[i], by) }
}

spec fn lands_on(from: Point, to: Point, by: Point) -> Bool {
  to.x == from.x + by.x and to.y == from.y + by.y
}

// Both chains are whole, so one that has all the other's hinges has no more.
fn have_same_chain(one: Chain, other: Chain, by: Point) -> Bool {
  claim result == is_same_chain(one, other, by)

  pieces = piece_numbers(one.pieces.size)
  one.grid == other.grid
    and one.pieces.size == other.pieces.size
    and pieces.all(piece => shifts(one.pieces[piece], other.pieces[piece]).has(by))
    and one.hinges.all(hinge => other.hinges.has(Hinge { ..hinge, at: hinge.at.plus(by) }))
}

// Whether the pieces close at the same angles to each other, whichever way up the whole chain lies.
fn close_alike(one: Dissection, other: Dissection) -> Bool {
  claim result
    == (one.closing.size == other.closing.size and every piece, placement in one.closing {
      one.chain.grid.is_same_turn(
        placement.turn - one.closing[0].turn,
        other.closing[piece].turn - other.closing[0].turn,
      )
    })

  grid = one.chain.grid
  one.closing.map(it => grid.steps_between(one.closing[0].turn, it.turn))
    == other.closing.map(it => grid.steps_between(other.closing[0].turn, it.turn))
}

// The ways to slide a shape onto the other.
fn shifts(shape: [Point], other: [Point]) -> List<Point> {
  claim every by: Point { result.has(by) == slides_onto(shape, other, by) }

  if shape.size != other.size { return [] }
  var found = List<Point>()
  for start, corner in other {
    invariant every by: Point {
      found.has(by) == any earlier in 0..start { lines_up(shape, other, by, earlier) }
    }

    by = corner.minus(shape[0])
    if slid(shape, by) == other[start..] + other[..start] { found.push(by) }
  }

  found
}
