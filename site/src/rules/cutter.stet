// Searches for a chain that closes into two given figures. It lays one figure over the other, and
// cuts out a piece where they overlap. Then it swings what's left round a corner of a piece, and
// cuts again, until both figures are used up.
import random { Rng }
import ./chain { Hinge, pinned }
import ./dissection { Dissection, Figure }
import ./grid { Grid, Placement, Point }
import ./mesh { Tile, outline_of, tiles_in }
import ./polygon { Polygon }

pub type Cutter {
  grid: Grid,
  first: Figure,
  second: Figure,
  piece_count: Int,
  // The first figure's tiles, and the spots in the second that they may land on.
  tiles: List<Tile>,
  spots: List<Tile>,
  spots_by_sum: Map<Point, Int>,
  cuts: List<Cut> = [],
  is_tile_free: List<Bool> = [],
  is_spot_free: List<Bool> = [],
}

// Tiles that could be a piece, and the spots that they'd land on.
type Patch { placement: Placement, tiles: List<Int> = [], spots: List<Int> = [] }

// A corner of an earlier cut, which a new one hangs from.
type Pivot { cut: Int, at: Point }

type Cut { outline: Polygon, patch: Patch, pivot: Pivot? }

pub fn Cutter.new(grid: Grid, first: Figure, second: Figure, piece_count: Int) -> Cutter {
  (tiles, spots) = (tiles_in(grid, first.outline), tiles_in(grid, second.outline))
  var spots_by_sum = Map<Point, Int>()
  for i, spot in spots { spots_by_sum[spot.corner_sum()] = i }
  Cutter { grid, first, second, piece_count, tiles, spots, spots_by_sum }
}

// Tries once from each first piece, so it's quick, and may miss a chain that exists.
pub fn Cutter.search(edit self, edit rng: Rng) -> Dissection? {
  @start_over()
  var openings = @openings()
  rng.shuffle(edit openings)
  for opening in openings {
    if @attempt(opening, edit rng) is some(found) { return found }
    @start_over()
  }

  none
}

fn Cutter.start_over(edit self) {
  @cuts = []
  @is_tile_free = List.filled(@tiles.size, true)
  @is_spot_free = List.filled(@spots.size, true)
}

// The large overlaps that come of laying a corner of one figure on a corner of the other.
fn Cutter.openings(self) -> List<Patch> {
  var found = List<Patch>()
  for from in @first.outline {
    for to in @second.outline {
      for patch in @patches_round(from, to) {
        is_large = patch.tiles.size * @piece_count >= @tiles.size
        if is_large and not has_tile(found, patch.tiles[0], patch.placement) { found.push(patch) }
      }
    }
  }

  found
}

fn has_tile(patches: [Patch], tile: Int, placement: Placement) -> Bool {
  patches.any(patch => patch.placement == placement and patch.tiles.has(tile))
}

fn Cutter.attempt(edit self, opening: Patch, edit rng: Rng) -> Dissection? {
  if not @cut(opening, none) { return none }
  while @cuts.size < @piece_count {
    if not @cut_next(edit rng) { return none }
  }

  crumbs = @cuts.count(cut => cut.patch.tiles.size < 2 * @fewest_tiles())
  if @is_tile_free.has(true) or crumbs > (@piece_count - 1) / 2 { return none }
  @dissection()
}

// No piece is smaller than half a square, or than one triangle.
fn Cutter.fewest_tiles(self) -> Int {
  if @grid == :square { 2 } else { 1 }
}

// A puzzle is dull if most of it never moves, so no piece has much over twice its share.
fn Cutter.is_fair_size(self, patch: Patch) -> Bool {
  @fewest_tiles() <= patch.tiles.size <= @tiles.size * 11 / (4 * @piece_count + 4)
}

// Tries the patches in a random order that favors large ones.
fn Cutter.cut_next(edit self, edit rng: Rng) -> Bool {
  var choices = List<(Int, Patch, Pivot)>()
  for i, cut in @cuts {
    for at in cut.outline {
      for patch in @patches_round(at, @grid.place(at, cut.patch.placement)) {
        // A hinge that never turns would be no hinge at all.
        if patch.placement == cut.patch.placement { continue }
        choices.push((patch.tiles.size * rng.between(30, 130), patch, Pivot { cut: i, at }))
      }
    }
  }

  choices.sort_by(choice => -choice.0)
  for (_, patch, pivot) in choices {
    if @cut(patch, pivot) { return true }
  }

  false
}

// The patches that touch the point `from`, and put it on `to`.
fn Cutter.patches_round(self, from: Point, to: Point) -> List<Patch> {
  var patches = List<Patch>()
  for i, tile in @tiles {
    if not @is_tile_free[i] or not tile.corners.has(from) { continue }
    for turn in 0..@grid.steps {
      placement = @grid.taking(from, to, turn)
      if has_tile(patches, i, placement) { continue }
      patch = @grow(i, placement)
      if @is_fair_size(patch) { patches.push(patch) }
    }
  }

  patches
}

// Spreads from one tile to all the free ones that land on free spots.
fn Cutter.grow(self, start: Int, placement: Placement) -> Patch {
  // A sum of three corners moves three times as far as each of them.
  tripled = placement.slid(placement.shift).slid(placement.shift)
  var patch = Patch { placement }
  var waiting: List<Int> = [start]
  while waiting.pop() is some(tile) {
    if not @is_tile_free[tile] or patch.tiles.has(tile) { continue }
    spot = @spots_by_sum.get(@grid.place(@tiles[tile].corner_sum(), tripled)) else continue
    if not @is_spot_free[spot] { continue }
    patch.tiles.push(tile)
    patch.spots.push(spot)
    waiting.extend(@tiles[tile].neighbors)
  }

  patch
}

// Makes the patch a piece, unless it has a hole or has no corner at the pivot.
fn Cutter.cut(edit self, patch: Patch, pivot: Pivot?) -> Bool {
  outline = outline_of(@tiles, patch.tiles) else return false
  if pivot is some(corner) and not outline.has(corner.at) { return false }
  for tile in patch.tiles { @is_tile_free[tile] = false }
  for spot in patch.spots { @is_spot_free[spot] = false }
  @cuts.push(Cut { outline, patch, pivot })
  true
}

// The pieces go from large to small, so that a group's handle is its largest.
fn Cutter.dissection(self) -> Dissection? {
  order = @cuts.sorted_indexes((a, b) => a.patch.tiles.size > b.patch.tiles.size)
  ranks = order.sorted_indexes((a, b) => a < b)
  hinges = order.filter_map(i => @cuts[i].pivot.map(pivot => {
    (a, b) = (ranks[i], ranks[pivot.cut])
    Hinge { first: min(a, b), second: max(a, b), at: pivot.at }
  }))

  chain = pinned(@grid, order.map(i => @cuts[i].outline), hinges) catch _ {
    panic("a cut's hinge was refused")
  }

  Dissection.of(chain, @first, @second, order.map(i => @cuts[i].patch.placement.turn))
}
