// Finds out whether the player's own hinges can work, so that a hint never talks them out of a
// whole chain that does.
import ./chain { Chain }
import ./dissection { Dissection }
import ./grid { Placement }
import ./links { Link, links_from }
import ./polygon { first_corner }
import ./room { Room }

// Some of the pieces, laid in the second figure.
type Trial { placements: List<Placement>, room: Room }

pub fn close(chain: Chain, puzzle: Dissection) -> Dissection? {
  claim if result is some(found) { found.is_made_of(chain, puzzle.first, puzzle.second) }

  if not chain.is_whole() { return none }
  empty = Trial {
    placements: chain.pieces.map(_ => Placement {}),
    room: Room(puzzle.second.outline),
  }

  // Some corner of some piece has to go here.
  tip = first_corner(puzzle.second.outline)
  for piece, corners in chain.pieces {
    for corner in corners {
      for turn in 0..chain.grid.steps {
        trial = empty.laying(chain, piece, chain.grid.taking(corner, tip, turn)) else continue
        if finish(trial, links_from(chain, [piece]), chain, puzzle) is some(found) { return found }
      }
    }
  }

  none
}

fn finish(trial: Trial, links: [Link], chain: Chain, puzzle: Dissection) -> Dissection? {
  claim if result is some(found) { found.is_made_of(chain, puzzle.first, puzzle.second) }

  link = links.first() else return puzzle.rehinged(chain, trial.placements.map(it => it.turn))

  pin = chain.grid.place(link.at, trial.placements[link.parent])
  for turn in 0..chain.grid.steps {
    next = trial.laying(chain, link.child, chain.grid.taking(link.at, pin, turn)) else continue
    if finish(next, links[1..], chain, puzzle) is some(found) { return found }
  }

  none
}

fn Trial.laying(self, chain: Chain, piece: Int, placement: Placement) -> Trial? {
  var next = self
  if not next.room.admit(chain.grid.place_all(chain.pieces[piece], placement)) { return none }
  next.placements[piece] = placement
  next
}
