// Hints show where each piece goes, and after that which hinges to change.
import ./board { Board }
import ./chain { Chain, Hinge, joins_all_is_whole }
import ./dissection { Dissection }
import ./fit { closing_of, hinged }
import ./solver

pub type Clue = place(piece: Int) | unpin(Hinge) | pin(Hinge) | swing

// Whether some answer has all of the player's hinges.
pub type Outlook = no_hinges | can_close | cannot_close

// What the guide's answer was chosen to suit.
pub type Basis = fit | hinges

pub data Hint {
  basis: Basis = :hinges,
  outlook: Outlook,
  has_moved_places: Bool = false,
  clue: Clue,
}

pub type Guide { pub readonly solution: Dissection, pub readonly pieces_shown: Int = 0 }
  // Hints are always about the puzzle's own figures.
  claim every method {
    @solution.first == old @solution.first and @solution.second == old @solution.second
  }

pub fn Guide.new(take puzzle: Dissection) -> Guide {
  claim result.solution == old puzzle

  Guide { solution: puzzle }
}

// Switches to the answer that suits the player best. That's their own fit, if it can be hinged.
pub fn Guide.follow(edit self, board: Board) -> (Basis, Outlook) {
  require board.is_for(@solution)
  claim (result.0 == :fit) == (hinged(board, old @solution) is not none)
  claim if result.0 == :fit {
    @solution.chain.extends(board.chain) and @solution.closing == closing_of(board, old @solution)
  } else if result.1 == :can_close {
    @solution.chain.extends(board.chain)
  } else {
    identical(self, old self)
  }

  @solution = hinged(board, @solution) else return (:hinges, @follow_hinges(board.chain))
  (:fit, if board.chain.hinges.is_empty() { :no_hinges } else { :can_close })
}

// Switches to an answer that has all of the player's hinges, if there is one.
fn Guide.follow_hinges(edit self, chain: Chain) -> Outlook {
  require chain.pieces == @solution.chain.pieces and chain.grid == @solution.chain.grid
  claim (result == :no_hinges) == chain.hinges.is_empty()

  // It never says that hinges can work unless it has an answer that uses them.
  claim if result == :can_close {
    @solution.chain.extends(chain)
  } else {
    identical(self, old self)
  }

  if chain.hinges.is_empty() { return :no_hinges }

  // The same places are tried first, so that earlier hints stay true if they can.
  own = @solution.answer_in_same_places(chain)
    else solver.close(chain, @solution, pieces_shown: @pieces_shown)
  @solution = own else return :cannot_close
  :can_close
}

pub fn Guide.hint(edit self, board: Board) -> Hint {
  require board.is_for(@solution)
  spec chain = board.chain
  claim (result.outlook == :no_hinges) == chain.hinges.is_empty()
  claim if result.outlook == :can_close { @solution.chain.extends(chain) }

  // It says to take a hinge out only when it has said that the hinges can't work.
  claim if result.clue is :unpin(hinge) {
    result.outlook == :cannot_close and chain.hinges.has(hinge)
  }

  // A hinge to pin can be pinned, and is in an answer that has all the others.
  claim if result.clue is :pin(hinge) {
    not chain.are_joined(hinge.first, hinge.second)
      and @solution.chain.hinges.has(hinge)
      and @solution.chain.extends(chain)
  }

  // It says to swing only when the chain is an answer's.
  claim if result.clue == :swing { @solution.chain.hinges == chain.hinges }

  // It's about the player's fit just when that can be hinged, and then it shows no new place.
  claim (result.basis == :fit) == (hinged(board, old @solution) is not none)
  claim if result.basis == :fit {
    @pieces_shown == old @pieces_shown
      and result.outlook != :cannot_close
      and @solution.closing == closing_of(board, old @solution)
  }

  // The hinge that it names for a fit has a ring in the outline.
  claim if result.basis == :fit { result.clue is :pin(hinge) and board.is_match(hinge) }

  // Except to suit a fit, nothing moves while the hinges fit the answer that's being shown.
  claim if result.basis == :hinges and chain.holds(old @solution.closing) {
    result.outlook != :cannot_close and @solution.closing == old @solution.closing
  }

  // It says that the places have moved just when one that was shown covers different ground.
  claim result.has_moved_places == any piece in 0..old @pieces_shown {
    not @solution.keeps_place(piece, (old @solution.closing)[piece])
  }

  shown = copy @solution.closing
  (basis, outlook) = @follow(board)
  has_moved_places = not @solution.moved_pieces(@pieces_shown, shown).is_empty()

  // A player whose fit can be hinged needs no more places.
  if basis == :fit or @pieces_shown == board.chain.pieces.size {
    return Hint { basis, outlook, has_moved_places, clue: @hinge_clue(board.chain) }
  }

  @pieces_shown += 1
  Hint { basis, outlook, has_moved_places, clue: :place(@pieces_shown - 1) }
}

fn Guide.hinge_clue(self, chain: Chain) -> Clue {
  require chain.pieces == @solution.chain.pieces

  if chain.torn_hinges(@solution.closing).first() is some(wrong) { return :unpin(wrong) }
  missing = @solution.chain.hinges.first_where(it => not chain.are_joined(it.first, it.second))
  proof if missing is none { joins_all_is_whole(chain, @solution.chain) }
  :pin(missing else return :swing)
}
