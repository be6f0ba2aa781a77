// The places in an outline where each piece might lie in an answer.
import ./chain { Chain }
import ./grid { Placement, Point }
import ./polygon { Polygon, first_corner, has_same_ground }
import ./room { samples }

// A piece as it lies inside the outline.
pub type Berth {
  pub readonly placement: Placement,
  pub readonly corners: Polygon,
  // A bit for each of the outline's sample points or parts, which is set if the piece covers it.
  footprint: List<u32>,
}

// Off the grid this may miss a thin overlap, but it never sees one that isn't there.
pub fn Berth.overlaps(self, other: Berth) -> Bool {
  for i, word in @footprint {
    if word & other.footprint[i] != 0 { return true }
  }

  false
}

// One of a piece's corners, and the point that it has to land on.
type Mooring { piece: Int, corner: Point, at: Point }

// In any answer, some piece has a corner at the outline's first corner, and the others hang from
// it. So this starts there, and spreads by every hinge that could be pinned, as far as a chain
// reaches.
pub fn berths_in(outline: [Point], chain: Chain) -> List<List<Frozen<Berth>>> {
  var numbers = Map<Point, Int>()
  for number, point in samples(outline) { numbers[point] = number }

  var moorings = Set<Mooring>()
  for piece, corners in chain.pieces {
    for corner in corners {
      moorings.add(Mooring { piece, corner, at: first_corner(outline) })
    }
  }

  hinges = chain.possible_hinges()
  var berths = chain.pieces.map(_ => List<Frozen<Berth>>()), tried = Set<(Int, Placement)>()
  for _ in chain.pieces {
    for Mooring { piece, corner, at } in replace(edit moorings, Set()) {
      for turn in 0..chain.grid.steps {
        placement = chain.grid.taking(corner, at, turn)
        if not tried.add((piece, placement)) { continue }
        corners = chain.grid.place_all(chain.pieces[piece], placement)
        footprint = footprint_of(corners, numbers) else continue
        berths[piece].push(Frozen.of(Berth { placement, corners, footprint }))
        for hinge in hinges.filter(it => it.first == piece or it.second == piece) {
          other = if hinge.first == piece { hinge.second } else { hinge.first }
          pin = chain.grid.place(hinge.at, placement)
          moorings.add(Mooring { piece: other, corner: hinge.at, at: pin })
        }
      }
    }
  }

  berths
}

// It's none if the shape covers a point that has no number, which is one outside the outline.
fn footprint_of(shape: [Point], numbers: Map<Point, Int>) -> List<u32>? {
  var words = List.filled(numbers.size.ceil_div(32), u32(0))
  for point in samples(shape) {
    number = try numbers.get(point)
    words[number / 32] |= u32(1) << (number % 32)
  }

  words
}

// The ways that each piece can cover just one of the parts that an outline has been cut into.
pub fn berths_on(parts: [Polygon], chain: Chain) -> List<List<Frozen<Berth>>> {
  chain.pieces.map(piece => {
    var berths = List<Frozen<Berth>>()
    for turn in 0..chain.grid.steps {
      top = first_corner(chain.grid.place_all(piece, Placement { turn }))
      for number, part in parts {
        placement = Placement { turn, shift: first_corner(part).minus(top) }
        corners = chain.grid.place_all(piece, placement)
        if has_same_ground(corners, part) {
          berths.push(Frozen.of(Berth { placement, corners, footprint: [u32(1) << number] }))
        }
      }
    }

    berths
  })
}
