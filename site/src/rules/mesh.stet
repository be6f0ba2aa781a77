// A figure split into the small triangles that pieces are made of. A square cell has four, so that
// a cut can follow either diagonal.
import ./edge { Edge }
import ./grid { Grid, Point, cell_side, twist }
import ./polygon { Polygon, bounds, covers, edges }

pub data Tile { corners: Polygon, neighbors: List<Int> = [] }

// Three times the tile's middle, which is a whole number.
pub fn Tile.corner_sum(self) -> Point { @corners[0].plus(@corners[1]).plus(@corners[2]) }

pub fn tiles_in(grid: Grid, outline: [Point]) -> List<Tile> {
  (low, high) = bounds(outline)
  var tiles = List<Tile>()
  for row in low.y.floor_div(cell_side)..high.y.ceil_div(cell_side) {
    for column in low.x.floor_div(cell_side)..high.x.ceil_div(cell_side) {
      for tile in tiles_of_cell(grid, Point { x: column * cell_side, y: row * cell_side }) {
        sum = tile.corner_sum()
        if covers(outline, Point { x: sum.x / 3, y: sum.y / 3 }) { tiles.push(tile) }
      }
    }
  }

  find_neighbors(edit tiles)
  tiles
}

fn tiles_of_cell(grid: Grid, top_left: Point) -> List<Tile> {
  top_right = top_left.plus(Point { x: cell_side })
  bottom_left = top_left.plus(Point { y: cell_side })
  bottom_right = top_right.plus(Point { y: cell_side })
  middle = top_left.plus(Point { x: cell_side / 2, y: cell_side / 2 })
  match grid {
    :square => edges([top_left, top_right, bottom_right, bottom_left])
      .map(side => Tile { corners: [side.from, side.to, middle] })
    :triangular => [
      Tile { corners: [top_left, top_right, bottom_left] },
      Tile { corners: [top_right, bottom_right, bottom_left] },
    ]
  }
}

fn find_neighbors(edit tiles: [Tile]) {
  for later in 0..tiles.size {
    for earlier in 0..later {
      if tiles[later].corners.count(corner => tiles[earlier].corners.has(corner)) == 2 {
        tiles[later].neighbors.push(earlier)
        tiles[earlier].neighbors.push(later)
      }
    }
  }
}

// The outline of some tiles. It's none if they're apart, have a hole or pinch to a point.
pub fn outline_of(tiles: [Tile], chosen: [Int]) -> Polygon? {
  border = border_of(tiles, chosen)
  var path: List<Edge> = [try border.first()]
  while path.size < border.size {
    [next] = border.filter(side => side.from == path[path.size - 1].to) else return none
    if next == path[0] { return none }
    path.push(next)
  }

  var corners = List<Point>()
  for i, side in path {
    if twist(side.from, side.to, path[(i + 1) % path.size].to) != 0 { corners.push(side.to) }
  }

  corners
}

fn border_of(tiles: [Tile], chosen: [Int]) -> List<Edge> {
  chosen.flat_map(tile => {
    neighbors = tiles[tile].neighbors.filter(neighbor => chosen.has(neighbor))
    edges(tiles[tile].corners).filter(side => not neighbors.any(it => tiles[it].has_side(side)))
  })
}

fn Tile.has_side(self, side: Edge) -> Bool { @corners.has(side.from) and @corners.has(side.to) }
