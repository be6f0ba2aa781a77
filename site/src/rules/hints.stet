// Hints show where each piece goes, and after that which hinges to change.
import ./board { Board }
import ./chain { Chain, Hinge, joins_all_is_whole }
import ./dissection { Dissection }
import ./fit { closing_of, hinged }
import ./solver

pub type Clue = place(piece: Int) | unpin(Hinge) | pin(Hinge) | swing

// Whether some answer has all of the player's hinges.
pub type Outlook = no_hinges | can_close | cannot_close

pub data Hint {
  outlook: Outlook,
  has_moved_places: Bool = false,
  clue: Clue,
  is_about_fit: Bool = false,
}

pub type Guide { pub readonly solution: Dissection, pub readonly pieces_shown: Int = 0 }
  // Hints are always about the puzzle's own figures.
  claim every method {
    @solution.first == old @solution.first and @solution.second == old @solution.second
  }

pub fn Guide.new(take puzzle: Dissection) -> Guide {
  claim result.solution == old puzzle

  Guide { solution: puzzle }
}

// Switches to an answer that has all of the player's hinges, if there is one.
pub fn Guide.follow(edit self, chain: Chain) -> Outlook {
  require chain.pieces == @solution.chain.pieces and chain.grid == @solution.chain.grid
  claim (result == :no_hinges) == chain.hinges.is_empty()

  // It never says that hinges can work unless it has an answer that uses them.
  claim if result == :can_close {
    @solution.chain.extends(chain)
  } else {
    identical(self, old self)
  }

  if chain.hinges.is_empty() { return :no_hinges }

  // The same places are tried first, so that earlier hints stay true if they can.
  own = @solution.answer_in_same_places(chain)
    else solver.close(chain, @solution, pieces_shown: @pieces_shown)
  @solution = own else return :cannot_close
  :can_close
}

pub fn Guide.hint(edit self, chain: Chain) -> Hint {
  require chain.pieces == @solution.chain.pieces and chain.grid == @solution.chain.grid
  claim (result.outlook == :no_hinges) == chain.hinges.is_empty()
  claim if result.outlook == :can_close { @solution.chain.extends(chain) }

  // It says to take a hinge out only when it has said that the hinges can't work.
  claim if result.clue is :unpin(hinge) {
    result.outlook == :cannot_close and chain.hinges.has(hinge)
  }

  // A hinge to pin can be pinned, and is in an answer that has all the others.
  claim if result.clue is :pin(hinge) {
    not chain.are_joined(hinge.first, hinge.second)
      and @solution.chain.hinges.has(hinge)
      and @solution.chain.extends(chain)
  }

  // It says to swing only when the chain is an answer's.
  claim if result.clue == :swing { @solution.chain.hinges == chain.hinges }

  // Nothing moves while the hinges fit the answer that's being shown.
  claim if chain.holds(old @solution.closing) {
    result.outlook != :cannot_close and @solution.closing == old @solution.closing
  }

  // It says that the places have moved just when one that was shown covers different ground.
  claim result.has_moved_places == any piece in 0..old @pieces_shown {
    not @solution.keeps_place(piece, (old @solution.closing)[piece])
  }

  shown = copy @solution.closing
  outlook = @follow(chain)
  has_moved_places = not @solution.moved_pieces(@pieces_shown, shown).is_empty()
  if @pieces_shown == chain.pieces.size {
    return Hint { outlook, has_moved_places, clue: @hinge_clue(chain) }
  }

  @pieces_shown += 1
  Hint { outlook, has_moved_places, clue: :place(@pieces_shown - 1) }
}

// Switches to the player's own fit, if that can be hinged.
pub fn Guide.follow_fit(edit self, board: Board) -> Bool {
  require board.is_for(@solution)
  claim result == (hinged(board, old @solution) is not none)
  claim if result {
    @solution.chain.extends(board.chain) and @solution.closing == closing_of(board, old @solution)
  } else {
    identical(self, old self)
  }

  @solution = hinged(board, @solution) else return false
  true
}

// While the player's fit can be hinged, they need no more places, and only a ring to pin.
pub fn Guide.hint_about_fit(edit self, board: Board) -> Hint? {
  require board.is_for(@solution)
  claim (result is not none) == (hinged(board, old @solution) is not none)
  claim @pieces_shown == old @pieces_shown
  claim if result is some(hint) {
    (hint.outlook == :no_hinges) == board.chain.hinges.is_empty()
      and hint.outlook != :cannot_close
      and @solution.chain.extends(board.chain)
      and @solution.closing == closing_of(board, old @solution)
  } else {
    identical(self, old self)
  }

  // It marks a ring in the outline, which won't refuse the hinge.
  claim if result is some(hint) {
    hint.clue is :pin(hinge)
      and board.is_match(hinge)
      and not board.chain.are_joined(hinge.first, hinge.second)
      and @solution.chain.hinges.has(hinge)
  }

  claim if result is some(hint) {
    hint.has_moved_places == any piece in 0..@pieces_shown {
      not @solution.keeps_place(piece, (old @solution.closing)[piece])
    }
  }

  shown = copy @solution.closing
  if not @follow_fit(board) { return none }
  Hint {
    outlook: if board.chain.hinges.is_empty() { :no_hinges } else { :can_close },
    has_moved_places: not @solution.moved_pieces(@pieces_shown, shown).is_empty(),
    clue: @hinge_clue(board.chain),
    is_about_fit: true,
  }
}

fn Guide.hinge_clue(self, chain: Chain) -> Clue {
  require chain.pieces == @solution.chain.pieces

  if chain.torn_hinges(@solution.closing).first() is some(wrong) { return :unpin(wrong) }
  missing = @solution.chain.hinges.first_where(it => not chain.are_joined(it.first, it.second))
  proof if missing is none { joins_all_is_whole(chain, @solution.chain) }
  :pin(missing else return :swing)
}
