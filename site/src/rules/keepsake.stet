// A solution as it's saved. It has the whole of its geometry, so the shelf needn't search again.
import json { Json }
import ./chain { Hinge, pinned }
import ./dissection { Dissection, Figure }
import ./grid { Grid, Point }
import ./polygon { Polygon }
import ./puzzles { Code, fewest_pieces, most_pieces }
import ./sameness { are_same }

// No figure comes near this, and sums of such numbers can't overflow.
const largest_coordinate = 10_000

pub type Keepsake {
  code: Text,
  grid: Grid,
  first: Figure,
  second: Figure,
  pieces: List<Polygon>,
  hinges: List<Hinge>,
  turns: List<Int>,
}

pub Keepsake is Json

pub fn Keepsake.new(code: Code, solution: Dissection) -> Keepsake {
  Keepsake {
    code: code.text(),
    grid: solution.chain.grid,
    first: solution.first,
    second: solution.second,
    pieces: solution.chain.pieces,
    hinges: solution.chain.hinges.sorted_by(hinge => (hinge.first, hinge.second)),
    turns: solution.turns(),
  }
}

// One answer takes another's place on the shelf only if this is true.
pub fn Keepsake.is_same_answer(self, other: Keepsake) -> Bool {
  claim result
    == (@restore() is some((_, one)) and other.restore() is some((_, two)) and are_same(one, two))

  // Restoring is slow, and the names tell nearly all of a shelf apart.
  if @first.name != other.first.name or @second.name != other.second.name { return false }
  @restore() is some((_, one)) and other.restore() is some((_, two)) and are_same(one, two)
}

// What's saved may have been damaged, so it has to pass the same test as a new answer.
pub fn Keepsake.restore(self) -> (Code, Dissection)? {
  if not (fewest_pieces <= @pieces.size <= most_pieces) { return none }
  if not (@pieces + [@first.outline, @second.outline]).all(shape => is_sane(shape)) { return none }
  chain = pinned(@grid, @pieces, @hinges) catch _ { return none }
  turns = @turns.map(turn => turn % @grid.steps)
  (try Code.parse(@code), try Dissection.of(chain, @first, @second, turns))
}

fn is_sane(shape: [Point]) -> Bool {
  shape.size >= 3
    and shape.all(
      corner => [corner.x, corner.y].all(it => -largest_coordinate <= it <= largest_coordinate)
    )
}
