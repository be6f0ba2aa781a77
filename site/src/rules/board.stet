// The player's chain, where it lies between moves, and the outline that it has to fill.
import ./chain { Chain, Hinge }
import ./grid { Placement, Point }
import ./links { links_from }
import ./polygon { Polygon, slid }
import ./room { Room }

// A drawing of one piece in the outline.
pub data Mark { key piece: Int, corners: Polygon }

pub type Board {
  pub readonly chain: Chain,
  pub readonly placements: List<Placement>,
  pub readonly outline: Polygon,
  // Where the pieces fitted before they were last brought home.
  pub readonly traces: List<Mark> = [],
}
  claim @chain.holds(@placements)

// The pieces start at home, which is in the first figure.
pub fn Board.new(take chain: Chain, take outline: Polygon) -> Board {
  placements = chain.hang(chain.pieces.map(_ => Placement {}))
  Board { chain, placements, outline }
}

pub fn Board.is_home(self, piece: Int) -> Bool {
  @placements[piece].shift == Point {} and @placements[piece].turn % @chain.grid.steps == 0
}

pub fn Board.is_all_home(self) -> Bool { @chain.laid(@placements) == @chain.pieces }

// Hinges go in and come out only between pieces that are at home.
pub fn Board.reachable_hinges(self) -> List<Hinge> {
  @chain.possible_hinges().filter(hinge => @is_home(hinge.first) and @is_home(hinge.second))
}

pub fn Board.toggle(edit self, hinge: Hinge) {
  var chain = @chain
  if chain.hinges.has(hinge) { chain.unpin(hinge) } else { chain.pin(hinge) }
  @placements = chain.hang(@placements)
  @chain = chain
}

pub fn Board.move_to(edit self, wanted: [Placement]) { @placements = @chain.hang(wanted) }

pub fn Board.bring_home(edit self) {
  fitted = @fitted()
  if not fitted.is_empty() { @traces = fitted }
  @move_to(@placements.map(_ => Placement {}))
}

// The pieces that lie inside the outline. Of two that overlap, the one that the other hangs from
// counts.
pub fn Board.fitted(self) -> List<Mark> {
  var order = Set.of(@chain.handles)
  for link in links_from(@chain, @chain.handles) { order.add(link.child) }
  laid = @chain.laid(@placements)
  var room = Room(@outline), marks = List<Mark>()
  for piece in order {
    if room.admit(laid[piece]) { marks.push(Mark { piece, corners: laid[piece] }) }
  }

  marks
}

// Slides the outline, along with its traces and any group that has a piece in it.
pub fn Board.move_outline(edit self, by: Point) {
  carried = @fitted().map(mark => @chain.handles[mark.piece])
  var wanted = copy @placements
  for handle in carried { wanted[handle] = @placements[handle].slid(by) }
  @move_to(wanted)
  @outline = slid(@outline, by)
  for edit trace in @traces { trace.corners = slid(trace.corners, by) }
}
