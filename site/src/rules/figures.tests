import ./areas { double_area }
import ./mesh { outline_of, tiles_in }
import ./polygon { fills, way_into }

test "every figure is one piece made of whole tiles, with its family's area" {
  Family { grid, figures, .. } = families[each(0..families.size)]
  for figure in figures + figures.map(it => facing_back(grid, it)) {
    tiles = tiles_in(grid, figure.outline)
    expect fills(tiles.map(tile => tile.corners), figure.outline)
    expect outline_of(tiles, List.filled_by(tiles.size, i => i))?.size == figure.outline.size
    expect double_area(figure.outline) == double_area(figures[0].outline)
  }
}

test "no two figures are alike, even turned or in a mirror" {
  Family { grid, figures, .. } = families[each(0..families.size)]
  for i, figure in figures {
    for other in figures[..i] {
      expect way_into(grid, [figure.outline], other.outline) is none
      expect way_into(grid, [facing_back(grid, figure).outline], other.outline) is none
    }
  }
}

test "a figure that faces back is its mirror image" {
  flag = Figure { name: "flag", outline: sketch("00 20 01") }
  mirrored = Grid.all.map(grid => facing_back(grid, flag).outline.map(it => (it.x, it.y)))
  expect mirrored == [[(0, 100), (-200, 0), (0, 0)], [(-100, 100), (-200, 0), (0, 0)]]
}
