// Hints show where each piece goes, and after that which hinges to change.
import ./chain { Chain, Hinge }
import ./dissection { Dissection }
import ./solver

pub type Clue = place(piece: Int) | unpin(Hinge) | pin(Hinge) | swing

// Whether the player's hinges can make the second figure.
pub type Verdict = unfinished | can_close | cannot_close

pub data Hint { verdict: Verdict, clue: Clue }

pub type Guide { pub readonly solution: Dissection, pub readonly pieces_shown: Int = 0 }
  // Hints are always about the puzzle's own figures.
  claim every method {
    @solution.first == old @solution.first and @solution.second == old @solution.second
  }

pub fn Guide.new(take puzzle: Dissection) -> Guide {
  claim result.solution == old puzzle

  Guide { solution: puzzle }
}

// Switches to the player's own answer, if their hinges can work.
pub fn Guide.follow(edit self, chain: Chain) -> Verdict {
  claim (result == :unfinished) == (chain.hinges.size != chain.pieces.size - 1)

  // It never says that hinges can work unless it has an answer that uses them.
  claim if result == :can_close { @solution.chain == chain } else { identical(self, old self) }

  if not chain.is_whole() { return :unfinished }

  // The same places are tried first, so that earlier hints stay true if they can.
  own = @solution.rehinged(chain, @solution.turns()) else solver.close(chain, @solution)
  @solution = own else return :cannot_close
  :can_close
}

pub fn Guide.hint(edit self, chain: Chain) -> Hint {
  claim if result.verdict == :can_close { @solution.chain == chain }

  verdict = @follow(chain)
  if @pieces_shown == chain.pieces.size { return Hint { verdict, clue: @hinge_clue(chain) } }
  @pieces_shown += 1
  Hint { verdict, clue: :place(@pieces_shown - 1) }
}

fn Guide.hinge_clue(self, chain: Chain) -> Clue {
  if chain.hinges.first_where(hinge => @would_tear(hinge)) is some(wrong) { return :unpin(wrong) }
  missing = @solution.chain.hinges.first_where(it => not chain.are_joined(it.first, it.second))
  :pin(missing else return :swing)
}

fn Guide.would_tear(self, hinge: Hinge) -> Bool {
  grid = @solution.chain.grid
  grid.place(hinge.at, @solution.closing[hinge.first])
    != grid.place(hinge.at, @solution.closing[hinge.second])
}
