// The player's chain, where it lies between moves, and the outline that it has to fill.
import json { Json }
import ./chain { Chain, Hinge, is_shut, joins_corners }
import ./dissection { Dissection, closes_into }
import ./grid { Placement, Point }
import ./links { links_from }
import ./polygon { Polygon, slid }
import ./room { Room }

// A drawing of one piece in the outline.
pub data Mark { key piece: Int, corners: Polygon }
pub Mark is Json

pub type Board {
  pub readonly chain: Chain,
  pub readonly placements: List<Placement>,
  pub readonly outline: Polygon,
  // Where the pieces fitted before they were last brought home.
  pub readonly traces: List<Mark>,
}
  claim @chain.holds(@placements)

  // No move changes a piece, and only `toggle` changes the hinges.
  claim every method {
    @chain.pieces == old @chain.pieces and @chain.grid == old @chain.grid
  }
  claim every method except [toggle] { @chain == old @chain }
  claim every method except [move_outline] { @outline == old @outline }

// The pieces start at home, which is in the first figure.
pub fn Board.new(take chain: Chain, take outline: Polygon, take traces: List<Mark> = []) -> Board {
  claim result.chain == old chain and result.outline == old outline and result.traces == old traces
  claim every placement in result.placements { placement == Placement {} }

  placements = chain.hang(chain.pieces.map(_ => Placement {}))
  Board { chain, placements, outline, traces }
}

pub fn Board.is_for(self, puzzle: Dissection) -> Bool {
  @chain.pieces == puzzle.chain.pieces and @chain.grid == puzzle.chain.grid
}

// How far the outline is from where the puzzle has it.
pub fn Board.outline_shift(self, puzzle: Dissection) -> Point {
  @outline[0].minus(puzzle.second.outline[0])
}

pub fn Board.is_home(self, piece: Int) -> Bool {
  claim if @placements[piece] == Placement {} { result }
  claim if result {
    @chain.grid.lays(@chain.pieces[piece], @placements[piece], @chain.pieces[piece])
  }

  @placements[piece].shift == Point {} and @placements[piece].turn % @chain.grid.steps == 0
}

pub fn Board.is_all_home(self) -> Bool { @chain.laid(@placements) == @chain.pieces }

// Each piece's place in the first figure.
pub fn Board.homes(self) -> List<Mark> {
  List.filled_by(@chain.pieces.size, piece => Mark { piece, corners: @chain.pieces[piece] })
}

// The hinges that can go in and come out in the first figure, between pieces that are at home.
pub fn Board.reachable_hinges(self) -> List<Hinge> {
  claim every hinge: Hinge {
    result.has(hinge)
      == (joins_corners(hinge, @chain.pieces) and @is_home(hinge.first) and @is_home(hinge.second))
  }

  @chain.possible_hinges().filter(hinge => @is_home(hinge.first) and @is_home(hinge.second))
}

// The hinges that can go in and come out in the outline, where their corners meet again.
pub fn Board.matches(self) -> List<Hinge> {
  claim every hinge: Hinge { result.has(hinge) == @is_match(hinge) }

  fitted = @fitted_pieces()
  @chain.shut_hinges(@placements)
    .filter(hinge => fitted.has(hinge.first) and fitted.has(hinge.second))
}

pub spec fn Board.is_match(self, hinge: Hinge) -> Bool {
  joins_corners(hinge, @chain.pieces)
    and @fitted_pieces().has(hinge.first)
    and @fitted_pieces().has(hinge.second)
    and is_shut(@chain.grid, hinge, @placements)
}

// Where the hinge's corner is on the mat, going by its first piece.
pub fn Board.locate(self, hinge: Hinge) -> Point {
  @chain.grid.place(hinge.at, @placements[hinge.first])
}

pub fn Board.toggle(edit self, hinge: Hinge) {
  spec was_pinned = old @chain.hinges.has(hinge)
  spec can_pin =
    old (joins_corners(hinge, @chain.pieces) and not @chain.are_joined(hinge.first, hinge.second))
  claim succeeds == (was_pinned or can_pin)
  claim if fails { identical(self, old self) } else { @chain.hinges.has(hinge) != was_pinned }
  claim every other: Hinge {
    other == hinge or @chain.hinges.has(other) == (old @chain.hinges).has(other)
  }

  // Nothing moves when a hinge goes in or comes out between pieces that are at home.
  claim if succeeds and old (@is_home(hinge.first) and @is_home(hinge.second)) {
    @placements == old @placements
  }

  // Nor does anything move wherever else its two corners meet, as a match's do.
  claim if succeeds and is_shut(@chain.grid, hinge, old @placements) {
    @placements == old @placements
  }

  var chain = @chain
  if chain.hinges.has(hinge) { chain.unpin(hinge) } else { chain.pin(hinge) }
  @placements = chain.hang(@placements)
  @chain = chain
}

pub fn Board.move_to(edit self, wanted: [Placement]) {
  claim identical(self, Board { ..old self, placements: @placements })
  claim every piece, placement in @placements { placement.turn == wanted[piece].turn }
  claim every handle in @chain.handles { @placements[handle] == wanted[handle] }

  // The chain can be put in any position that keeps its pinned corners together.
  claim if @chain.holds(wanted) { @placements == wanted }

  @placements = @chain.hang(wanted)
}

// The player's answer, if the chain makes the puzzle's second figure anywhere on the mat.
pub fn Board.answer(self, puzzle: Dissection) -> Dissection? {
  spec turns = @placements.map(placement => placement.turn)
  claim if @chain.pieces == puzzle.chain.pieces
      and closes_into(@chain, turns, puzzle.second.outline) {
    result is not none
  }

  claim if result is some(found) {
    found.is_made_of(@chain, puzzle.first, puzzle.second) and found.has_angles(turns)
  }

  puzzle.answer_from_turns(@chain, @placements.map(placement => placement.turn))
}

pub fn Board.bring_home(edit self) {
  claim every placement in @placements { placement == Placement {} }

  fitted = @fitted()
  if not fitted.is_empty() { @traces = fitted }
  @move_to(@placements.map(_ => Placement {}))
}

// The pieces that lie inside the outline. Of two that overlap, the one that the other hangs from
// counts.
pub fn Board.fitted(self) -> List<Mark> {
  var order = Set.of(@chain.handles)
  for link in links_from(@chain, @chain.handles) { order.add(link.child) }
  laid = @chain.laid(@placements)
  var room = Room(@outline), marks = List<Mark>()
  for piece in order {
    if room.admit(laid[piece]) { marks.push(Mark { piece, corners: laid[piece] }) }
  }

  marks
}

pub fn Board.fitted_pieces(self) -> List<Int> { @fitted().map(mark => mark.piece) }

// Slides the outline, along with its traces and any group that has a piece in it.
pub fn Board.move_outline(edit self, by: Point) {
  claim @chain.grid.lays(old @outline, Placement { shift: by }, @outline)
  claim every piece, placement in @placements { placement.turn == (old @placements)[piece].turn }

  carried = @fitted().map(mark => @chain.handles[mark.piece])
  var wanted = copy @placements
  for handle in carried { wanted[handle] = @placements[handle].slid(by) }
  @move_to(wanted)
  @outline = slid(@outline, by)
  for edit trace in @traces { trace.corners = slid(trace.corners, by) }
}
