// Finds out whether some answer has all of the player's hinges, so that a hint never talks them out
// of ones that work, and whether some answer has the same cut lines as their fit.
import ./berths { Berth, berths_in, berths_on }
import ./chain { Chain, Hinge, piece_numbers }
import ./dissection { Dissection }
import ./grid { Placement }
import ./polygon { Polygon }

// The berths that are still open to each piece. One that has been laid has just one.
type Options = List<List<Frozen<Berth>>>

// Of all such answers, it gives one that moves the fewest of the pieces that the puzzle has shown.
pub fn close(chain: Chain, puzzle: Dissection, pieces_shown: Int = 0) -> Dissection? {
  claim if result is some(found) {
    found.chain.extends(chain) and found.first == puzzle.first and found.second == puzzle.second
  }

  pieces = piece_numbers(chain.pieces.size)
  ways = closings(chain, berths_in(puzzle.second.outline, chain), pieces, chain.possible_hinges())
    .map(closing => (puzzle.moved_pieces(pieces_shown, closing).size, closing))
  for (_, closing) in ways.sorted_by(way => way.0) {
    whole = chain.joined_by(chain.shut_hinges(closing))
    turns = closing.map(placement => placement.turn)
    if puzzle.answer_from_turns(whole, turns) is some(found) { return found }
  }

  none
}

// Every way to lay a piece on each of these parts, such that the chain could be made whole.
pub fn closings_on(parts: [Polygon], chain: Chain) -> List<List<Placement>> {
  closings(
    chain,
    berths_on(parts, chain),
    piece_numbers(chain.pieces.size),
    chain.possible_hinges(),
  )
}

// Every way to lay the unlaid pieces that tears none of the chain's hinges, and leaves enough of
// the candidates shut to make it whole.
fn closings(
  chain: Chain,
  options: Options,
  unlaid: [Int],
  candidates: [Hinge],
) -> List<List<Placement>> {
  if options.any(it => it.is_empty()) { return [] }
  if not chain.hinges.all(hinge => could_shut(hinge, chain, options)) { return [] }
  hinges = candidates.filter(hinge => could_shut(hinge, chain, options))
  if not chain.joined_by(hinges).is_whole() { return [] }

  // The hardest piece goes first. Small ones fit almost anywhere, so trying them early is slow.
  piece = unlaid.min_by(it => options[it].size) else return [options.map(it => it[0].placement)]
  others = unlaid.filter(it => it != piece)
  options[piece].flat_map(berth => {
    var left = options
    left[piece] = [berth]
    for other in others { left[other].retain(it => not it.overlaps(berth)) }
    closings(chain, left, others, hinges)
  })
}

fn could_shut(hinge: Hinge, chain: Chain, options: Options) -> Bool {
  near = chain.pieces[hinge.first].find(hinge.at) else return false
  far = chain.pieces[hinge.second].find(hinge.at) else return false
  options[hinge.first].any(one => {
    options[hinge.second].any(other => one.corners[near] == other.corners[far])
  })
}
