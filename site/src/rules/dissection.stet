// A chain that closes into two figures. A puzzle is one of these with its hinges kept secret, and
// the player's answer is another, so both have to pass the same test.
import json { Json }
import ./chain { Chain, joins_all_is_whole, moves_as_one, piece_numbers }
import ./grid { Placement, Point }
import ./polygon {
  Polygon, fills, has_same_ground, is_covered_once, is_tiling, is_way_into, lays_as_one, way_into,
}

pub data Figure { name: Text, outline: Polygon }
pub Figure is Json

pub type Dissection {
  pub readonly chain: Chain,
  pub readonly first: Figure,
  pub readonly second: Figure,
  // Where each piece goes in the second figure.
  pub readonly closing: List<Placement>,
}
  claim @chain.hinges.size == @chain.pieces.size - 1 and @chain.is_whole()
  claim @chain.holds(@closing)
  claim is_covered_once(@chain.pieces, @first.outline)
  claim is_covered_once(@chain.laid(@closing), @second.outline)

pub spec fn Dissection.is_made_of(self, chain: Chain, first: Figure, second: Figure) -> Bool {
  @chain == chain and @first == first and @second == second
}

// Whether it closes with its pieces at these angles to each other.
pub spec fn Dissection.has_angles(self, turns: [Int]) -> Bool {
  turns.size == @closing.size
    and every piece, turn in turns { @closing[piece].turn - @closing[0].turn == turn - turns[0] }
}

// Whether the chain is whole, and can lie in the outline with its pieces at these angles to each
// other.
pub spec fn closes_into(chain: Chain, turns: [Int], outline: [Point]) -> Bool {
  chain.hinges.size == chain.pieces.size - 1 and any layout: Layout {
    layout.is_of(chain, turns) and is_tiling(layout.shapes, outline)
  }
}

// A whole chain that's lying in the outline can close into it.
pub proof fn lying_in_closes(
  chain: Chain,
  placements: [Placement],
  turns: [Int],
  shapes: List<Polygon>,
  outline: [Point],
) {
  require chain.is_whole() and chain.holds(placements) and chain.lays(placements, shapes)
  require turns.size == placements.size
    and every piece, turn in turns { placements[piece].turn == turn }
  claim if is_tiling(shapes, outline) { closes_into(chain, turns, outline) }

  layout = Layout { spin: 0, placements: placements.list(), shapes }
  prove layout.is_of(chain, turns)
}

// A chain as it lies somewhere, spun as a whole by some steps. Only claims use this.
type Layout { spin: Int, placements: List<Placement>, shapes: List<Polygon> }

spec fn Layout.is_of(self, chain: Chain, turns: [Int]) -> Bool {
  chain.holds(@placements)
    and chain.lays(@placements, @shapes)
    and turns.size == @placements.size
    and every piece, turn in turns {
      chain.grid.is_same_turn(@placements[piece].turn, turn + @spin)
    }
}

spec fn Layout.way(self) -> Placement {
  require @placements.size > 0

  Placement { turn: @spin, shift: @placements[0].shift }
}

// The chain has to make the second figure when each piece is given its turn, though it may make it
// anywhere and any way up.
pub fn Dissection.of(
  chain: Chain,
  take first: Figure,
  take second: Figure,
  turns: [Int],
) -> Dissection? {
  claim if result is some(found) {
    found.is_made_of(chain, old first, old second) and found.has_angles(turns)
  }

  // Any hinges that fill both outlines are accepted.
  claim if is_covered_once(chain.pieces, old first.outline)
      and closes_into(chain, turns, old second.outline) {
    result is not none
  }

  if turns.size != chain.pieces.size or not chain.is_whole() { return none }
  hung = chain.hang(turns.map(turn => Placement { turn }))
  folded = chain.laid(hung)

  // Any layout with these angles is the folded chain, turned and slid.
  prove every layout: Layout {
    if layout.is_of(chain, turns) and is_tiling(layout.shapes, second.outline) {
      is_way_into(chain.grid, folded, second.outline, layout.way())
    }
  } by {
    moves_as_one(chain, layout.way(), hung, layout.placements, folded, layout.shapes)
  }

  way = try way_into(chain.grid, folded, second.outline)
  closing = chain.hang(turns.map(turn => Placement { turn: turn + way.turn, shift: way.shift }))
  closed = chain.laid(closing)

  // Hanging the chain again puts each piece just where `way_into` had it.
  proof moves_as_one(chain, way, hung, closing, folded, closed)
  prove every shapes: List<Polygon> {
    if lays_as_one(chain.grid, folded, way, shapes) { shapes == closed }
  }

  if not fills(chain.pieces, first.outline) or not fills(closed, second.outline) { return none }

  Dissection { chain, first, second, closing }
}

// An answer to this puzzle from a whole chain and its angles. It works out where the pieces go.
pub fn Dissection.answer_from_turns(self, chain: Chain, turns: [Int]) -> Dissection? {
  claim if result is some(found) {
    found.is_made_of(chain, @first, @second) and found.has_angles(turns)
  }

  claim if chain.pieces == @chain.pieces and closes_into(chain, turns, @second.outline) {
    result is not none
  }

  Dissection.of(chain, copy @first, copy @second, turns)
}

// An answer with every piece where it is in this one. It has all of that chain's hinges, and takes
// the rest from this answer.
pub fn Dissection.answer_in_same_places(self, chain: Chain) -> Dissection? {
  require chain.pieces == @chain.pieces and chain.grid == @chain.grid
  claim (result is not none) == chain.holds(@closing)
  claim if result is some(found) {
    found.chain.extends(chain)
      and found.is_made_of(found.chain, @first, @second)
      and found.closing == @closing
  }

  if not chain.torn_hinges(@closing).is_empty() { return none }
  whole = chain.joined_by(@chain.hinges)
  proof joins_all_is_whole(whole, @chain)
  Dissection { ..self, chain: whole }
}

// An answer to this puzzle with every piece laid like this. It has all of that chain's hinges, and
// finds the rest where corners meet.
pub fn Dissection.answer_from_places(self, chain: Chain, closing: [Placement]) -> Dissection? {
  require chain.pieces == @chain.pieces and closing.size == chain.pieces.size
  claim if result is some(found) {
    found.chain.extends(chain)
      and found.is_made_of(found.chain, @first, @second)
      and found.closing == closing
  }

  // If any hinges would do, it finds some.
  claim every other: Chain {
    if other.pieces == chain.pieces
        and other.grid == chain.grid
        and other.is_whole()
        and other.holds(closing)
        and chain.holds(closing)
        and is_covered_once(chain.laid(closing), @second.outline) {
      result is not none
    }
  }

  if not chain.torn_hinges(closing).is_empty() { return none }
  whole = chain.joined_by(chain.shut_hinges(closing))
  prove every other: Chain {
    if other.pieces == chain.pieces
        and other.grid == chain.grid
        and other.is_whole()
        and other.holds(closing) {
      whole.is_whole()
    }
  } by {
    joins_all_is_whole(whole, other)
  }

  if not whole.is_whole() or not fills(whole.laid(closing), @second.outline) { return none }
  Dissection { chain: whole, first: copy @first, second: copy @second, closing: closing.list() }
}

// Whether the piece would cover the same ground if it were laid like this. It may have turned onto
// its own shape.
pub fn Dissection.keeps_place(self, piece: Int, placement: Placement) -> Bool {
  claim if placement == @closing[piece] { result }

  (grid, corners) = (@chain.grid, @chain.pieces[piece])
  has_same_ground(grid.place_all(corners, placement), grid.place_all(corners, @closing[piece]))
}

// Which of the first few pieces would be somewhere else, if they were all laid like this.
pub fn Dissection.moved_pieces(self, count: Int, placements: [Placement]) -> List<Int> {
  claim every piece: Int {
    result.has(piece) == (0 <= piece < count and not @keeps_place(piece, placements[piece]))
  }

  piece_numbers(count).filter(piece => not @keeps_place(piece, placements[piece]))
}

pub fn Dissection.turns(self) -> List<Int> { @closing.map(placement => placement.turn) }

pub fn Dissection.title(self) -> Text { "{@first.name} to {@second.name}" }
