// Every puzzle has a short code, from which it can be built again. Codes get shared, so each must
// always build the same puzzle, which addresses.tests checks.
import random { Rng }
import ./classic
import ./cutter { Cutter }
import ./dissection { Dissection }
import ./figures { Family, facing_back, families }

pub const fewest_pieces = 3
pub const most_pieces = 7
pub const seed_count = 1_000_000

pub type PieceCount = Int where fewest_pieces <= it <= most_pieces
pub type Seed = Int where 0 <= it < seed_count
pub type Code = classic | fresh(piece_count: PieceCount, seed: Seed)

pub fn Code.text(self) -> Text {
  match self {
    :classic => "classic"
    :fresh(piece_count, seed) => "{piece_count}-{seed}"
  }
}

pub fn Code.parse(text: Str) -> Code? {
  if text == "classic" { return Code.classic }
  (count, some(seed)) = text.cut('-') else return none
  Code.fresh(try PieceCount.of(try count.to_int()), try Seed.of(try seed.to_int()))
}

pub fn Code.build(self) -> Dissection {
  :fresh(piece_count, seed) = self else return classic.triangle_to_square()
  var rng = random.stream(seed, piece_count)
  suitable = families.filter(family => family.piece_counts.has(piece_count))
  loop {
    family = suitable[rng.below(suitable.size)]
    if find_puzzle(family, piece_count, edit rng) is some(puzzle) { return puzzle }
  }
}

// One figure is tried with every partner. Drawing pairs would favor the few that are easy to cut.
fn find_puzzle(family: Family, piece_count: Int, edit rng: Rng) -> Dissection? {
  var partners = family.figures.map(figure => if rng.chance(0.5) {
    facing_back(family.grid, figure)
  } else {
    figure
  })

  rng.shuffle(edit partners)
  chosen = try partners.pop()
  for partner in partners {
    var knife = if rng.chance(0.5) {
      Cutter(family.grid, chosen, partner, piece_count)
    } else {
      Cutter(family.grid, partner, chosen, piece_count)
    }

    if knife.search(edit rng) is some(puzzle) { return puzzle }
  }

  none
}
