// Pieces and the hinges between them. A piece is known by its place in the list, and every point
// here is where it lies in the first figure.
import json { Json }
import ./grid { Grid, Placement, Point, moves_combine }
import ./polygon { Polygon, lays_as_one }

part proofs/rigid_chain

pub data Hinge { first: Int, second: Int, at: Point } where 0 <= first < second
pub Hinge is Json

pub type Refusal = corners_apart | already_joined

// Pieces that are joined make a group, and the first of them is its handle. The chain is whole when
// there's just one group.
pub type Chain {
  pub readonly grid: Grid,
  pub readonly pieces: List<Polygon>,
  pub readonly hinges: List<Hinge>,
  // The handle of each piece's group.
  pub readonly handles: List<Int>,
  // For each hinge, which pieces were on its second side when it was pinned.
  wings: List<List<Bool>>,
}
  claim @handles.size == @pieces.size > 0 and @wings.size == @hinges.size
  claim every piece, handle in @handles { 0 <= handle <= piece and @handles[handle] == handle }
  claim every hinge in @hinges {
    joins_corners(hinge, @pieces) and @handles[hinge.first] == @handles[hinge.second]
  }
  claim @hinges.size + group_count(@handles) == @pieces.size

  // A group is really connected: no piece can be parted from its handle without breaking a hinge.
  claim every lifted: List<Bool> {
    if lifted.size == @pieces.size and breaks_none(lifted, @hinges) {
      every piece, handle in @handles { lifted[piece] == lifted[handle] }
    }
  }
  claim every i, wing in @wings {
    wing.size == @pieces.size
      and wing[@hinges[i].second]
      and not wing[@hinges[i].first]
      and breaks_none(wing, @hinges[..i])
  }

spec fn group_count(handles: [Int]) -> Int {
  range_list(0, handles.size).sum(piece => if handles[piece] == piece { 1 } else { 0 })
}

// Whether these pieces can be lifted away from the others with every hinge still in one piece.
spec fn breaks_none(lifted: [Bool], hinges: [Hinge]) -> Bool {
  every hinge in hinges { lifted[hinge.first] == lifted[hinge.second] }
}

pub fn joins_corners(hinge: Hinge, pieces: [Polygon]) -> Bool {
  hinge.second < pieces.size
    and pieces[hinge.first].has(hinge.at)
    and pieces[hinge.second].has(hinge.at)
}

pub fn piece_numbers(count: Int) -> List<Int> { List.filled_by(count, piece => piece) }

pub fn Chain.new(grid: Grid, take pieces: List<Polygon>) -> Chain {
  require pieces.size > 0
  claim result.grid == grid and result.pieces == old pieces and result.hinges.is_empty()

  handles = piece_numbers(pieces.size)
  Chain { grid, pieces, hinges: [], handles, wings: [] }
}

// The same pieces, all loose.
pub fn Chain.without_hinges(self) -> Chain { Chain(@grid, @pieces) }

pub fn Chain.are_joined(self, piece: Int, other: Int) -> Bool {
  // They're joined just when neither can be lifted away from the other without breaking a hinge.
  claim result == every lifted: List<Bool> {
    if lifted.size == @pieces.size and breaks_none(lifted, @hinges) {
      lifted[piece] == lifted[other]
    }
  } by {
    spec group = @handles.map(handle => handle == @handles[piece])
    prove group.size == @pieces.size and breaks_none(group, @hinges)
  }

  @handles[piece] == @handles[other]
}

pub fn Chain.is_whole(self) -> Bool {
  claim result == (@hinges.size == @pieces.size - 1)

  @handles.all(handle => handle == 0)
}

pub fn Chain.pin(edit self, hinge: Hinge) {
  claim succeeds
    == old (joins_corners(hinge, @pieces) and not @are_joined(hinge.first, hinge.second))
  claim if fails { identical(self, old self) } else { @hinges == old @hinges + [hinge] }
  claim @pieces == old @pieces and @grid == old @grid

  if not joins_corners(hinge, @pieces) { fail Refusal.corners_apart }
  if @are_joined(hinge.first, hinge.second) { fail Refusal.already_joined }
  (near, far) = (@handles[hinge.first], @handles[hinge.second])
  @wings.push(@handles.map(handle => handle == far))
  @handles = merged(@handles, min(near, far), max(near, far))
  @hinges.push(hinge)
}

fn merged(handles: [Int], kept: Int, dropped: Int) -> List<Int> {
  proved require 0 <= kept < dropped < handles.size
    and handles[kept] == kept
    and handles[dropped] == dropped
  claim group_count(result) == group_count(handles) - 1

  handles.map(handle => if handle == dropped { kept } else { handle })
}

pub fn Chain.unpin(edit self, hinge: Hinge) {
  claim @hinges == (old @hinges).filter(other => other != hinge)
  claim @pieces == old @pieces and @grid == old @grid

  self = pinned(@grid, @pieces, @hinges.filter(other => other != hinge)) catch _ {
    panic("a chain was refused with fewer hinges")
  }
}

pub fn pinned(grid: Grid, pieces: [Polygon], hinges: [Hinge]) -> Chain {
  claim if succeeds {
    result.grid == grid and result.pieces == pieces and result.hinges == hinges
  }

  var chain = Chain(grid, pieces.list())
  for hinge in hinges { chain.pin(hinge) }
  chain
}

// This chain, with each of the spare hinges that joins two of its groups.
pub fn Chain.joined_by(self, spares: [Hinge]) -> Chain {
  require spares.all(hinge => joins_corners(hinge, @pieces))
  claim result.extends(self)
  claim every hinge in result.hinges { @hinges.has(hinge) or spares.has(hinge) }
  claim every hinge in spares { result.handles[hinge.first] == result.handles[hinge.second] }

  var chain = self
  for i, hinge in spares {
    invariant every it in spares[..i] { chain.handles[it.first] == chain.handles[it.second] }

    if not chain.are_joined(hinge.first, hinge.second) {
      chain.pin(hinge) catch _ { panic("a spare hinge was refused") }
    }
  }

  chain
}

// A chain is whole if it joins the two pieces of every hinge in one that is.
pub proof fn joins_all_is_whole(chain: Chain, whole: Chain) {
  require chain.pieces == whole.pieces and whole.is_whole()
  require every hinge in whole.hinges { chain.handles[hinge.first] == chain.handles[hinge.second] }
  claim chain.is_whole()

  spec group = chain.handles.map(handle => handle == 0)
  prove group.size == whole.pieces.size and breaks_none(group, whole.hinges)
}

// Whether it's the other chain, with perhaps some more hinges.
pub spec fn Chain.extends(self, other: Chain) -> Bool {
  @grid == other.grid
    and @pieces == other.pieces
    and other.hinges.size <= @hinges.size
    and @hinges[..other.hinges.size] == other.hinges
}

// Every hinge that could go where two pieces' corners meet.
pub fn Chain.possible_hinges(self) -> List<Hinge> {
  claim every hinge: Hinge { result.has(hinge) == joins_corners(hinge, @pieces) }

  var found = List<Hinge>()
  for second, piece in @pieces {
    for first in 0..second {
      for i, at in piece {
        invariant has_hinges_before(found, @pieces, first, second)
        invariant every earlier in piece[..i] {
          if @pieces[first].has(earlier) { found.has(Hinge { first, second, at: earlier }) }
        }

        if @pieces[first].has(at) { found.push(Hinge { first, second, at }) }
      }
    }
  }

  found
}

// Whether these are all real hinges, and include each one between an earlier pair of pieces.
spec fn has_hinges_before(found: [Hinge], pieces: [Polygon], first: Int, second: Int) -> Bool {
  (every hinge in found { joins_corners(hinge, pieces) }) and every hinge: Hinge {
    if joins_corners(hinge, pieces) and (hinge.second, hinge.first) < (second, first) {
      found.has(hinge)
    }
  }
}

pub fn Chain.laid(self, placements: [Placement]) -> List<Polygon> {
  claim @lays(placements, result)

  // No piece is mirrored or stretched.
  claim every piece, corners in @pieces { @grid.keeps_shape(corners, result[piece]) }

  List.filled_by(@pieces.size, piece => @grid.place_all(@pieces[piece], placements[piece]))
}

// Whether these shapes are the pieces, when they're laid like this.
pub spec fn Chain.lays(self, placements: [Placement], shapes: [Polygon]) -> Bool {
  shapes.size == @pieces.size <= placements.size
    and every piece, corners in @pieces { @grid.lays(corners, placements[piece], shapes[piece]) }
}

// Whether every two pinned corners are at the same point, when the pieces are laid like this.
pub spec fn Chain.holds(self, placements: [Placement]) -> Bool {
  placements.size == @pieces.size and every hinge in @hinges { is_shut(@grid, hinge, placements) }
}

// Whether laying the pieces like this would pull the hinge's two corners apart.
pub fn Chain.would_tear(self, hinge: Hinge, placements: [Placement]) -> Bool {
  claim result == not is_shut(@grid, hinge, placements)

  @grid.place(hinge.at, placements[hinge.first]) != @grid.place(hinge.at, placements[hinge.second])
}

// The chain's own hinges that would be pulled apart, if the pieces were laid like this.
pub fn Chain.torn_hinges(self, placements: [Placement]) -> List<Hinge> {
  claim every hinge in result { @hinges.has(hinge) }
  claim result.is_empty() == every hinge in @hinges { is_shut(@grid, hinge, placements) }

  @hinges.filter(hinge => @would_tear(hinge, placements))
}

// Every hinge whose two corners would still meet, if the pieces were laid like this.
pub fn Chain.shut_hinges(self, placements: [Placement]) -> List<Hinge> {
  claim every hinge: Hinge {
    result.has(hinge) == (joins_corners(hinge, @pieces) and is_shut(@grid, hinge, placements))
  }

  @possible_hinges().filter(hinge => not @would_tear(hinge, placements))
}

pub spec fn is_shut(grid: Grid, hinge: Hinge, placements: [Placement]) -> Bool {
  grid.landing(hinge.at, placements[hinge.first])
    == grid.landing(hinge.at, placements[hinge.second])
}

// Turns each piece as wanted and puts each handle where it's wanted. The pins decide the rest.
pub fn Chain.hang(self, wanted: [Placement]) -> List<Placement> {
  require wanted.size == @pieces.size
  claim @holds(result)
  claim every piece, placement in result { placement.turn == wanted[piece].turn }
  claim every handle in @handles { result[handle] == wanted[handle] }
  claim if @holds(wanted) { result == wanted }

  var placements = wanted.list()
  for i, hinge in @hinges {
    invariant placements.size == @pieces.size
    invariant every piece, placement in placements { placement.turn == wanted[piece].turn }
    invariant every earlier in @hinges[..i] { is_shut(@grid, earlier, placements) }
    invariant if @holds(wanted) { placements == wanted }

    gap = @grid.place(hinge.at, placements[hinge.first])
      .minus(@grid.place(hinge.at, placements[hinge.second]))
    placements = List.filled_by(placements.size, piece => if @wings[i][piece] {
      placements[piece].slid(gap)
    } else {
      placements[piece]
    })
  }

  List.filled_by(placements.size, piece => {
    handle = @handles[piece]
    placements[piece].slid(wanted[handle].shift.minus(placements[handle].shift))
  })
}
