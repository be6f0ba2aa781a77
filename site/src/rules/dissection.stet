// A chain that closes into two figures. A puzzle is one of these with its hinges kept secret, and
// the player's answer is another, so both have to pass the same test.
import json { Json }
import ./chain { Chain }
import ./grid { Placement }
import ./polygon { Polygon, fills, is_covered_once, way_into }

pub data Figure { name: Text, outline: Polygon }
pub Figure is Json

pub type Dissection {
  pub readonly chain: Chain,
  pub readonly first: Figure,
  pub readonly second: Figure,
  // Where each piece goes in the second figure.
  pub readonly closing: List<Placement>,
}
  claim @chain.hinges.size == @chain.pieces.size - 1 and @chain.is_whole()
  claim @chain.holds(@closing)
  claim is_covered_once(@chain.pieces, @first.outline)
  claim is_covered_once(@chain.laid(@closing), @second.outline)

pub spec fn Dissection.is_made_of(self, chain: Chain, first: Figure, second: Figure) -> Bool {
  @chain == chain and @first == first and @second == second
}

// The chain has to make the second figure when each piece is given its turn, though it may make it
// anywhere and any way up.
pub fn Dissection.of(
  chain: Chain,
  take first: Figure,
  take second: Figure,
  turns: [Int],
) -> Dissection? {
  claim if result is some(found) { found.is_made_of(chain, old first, old second) }

  if turns.size != chain.pieces.size or not chain.is_whole() { return none }
  folded = chain.laid(chain.hang(turns.map(turn => Placement { turn })))
  way = try way_into(chain.grid, folded, second.outline)
  closing = chain.hang(turns.map(turn => Placement { turn: turn + way.turn, shift: way.shift }))
  if not fills(chain.pieces, first.outline) or not fills(chain.laid(closing), second.outline) {
    return none
  }

  Dissection { chain, first, second, closing }
}

// The same two figures, made by another chain.
pub fn Dissection.rehinged(self, chain: Chain, turns: [Int]) -> Dissection? {
  claim if result is some(found) { found.is_made_of(chain, @first, @second) }

  Dissection.of(chain, copy @first, copy @second, turns)
}

pub fn Dissection.turns(self) -> List<Int> { @closing.map(placement => placement.turn) }

pub fn Dissection.title(self) -> Text { "{@first.name} to {@second.name}" }
