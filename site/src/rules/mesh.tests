import ./polygon { sketch }

// The outline of the cells in a board of 3 by 3 that are marked with an x.
fn outline_of_cells(marks: Str) -> Polygon? {
  chosen = List.filled_by(36, tile => tile).filter(tile => marks[tile / 4] == 'x')
  outline_of(tiles_in(:square, sketch("00 30 33 03")), chosen)
}

test "an outline has only true corners" {
  expect outline_of_cells("xxx" + "x.." + "...") == sketch("30 31 11 12 02 00")
}

test "tiles that are apart, pinched or round a hole aren't a piece" {
  expect outline_of_cells("..." + "..." + "...") is none
  expect outline_of_cells("x.x" + "..." + "...") is none
  expect outline_of_cells("x.." + ".x." + "...") is none
  expect outline_of_cells("xxx" + "x.x" + "xxx") is none
  expect outline_of_cells("xxx" + "x.x" + "xx.") is none
}

test "neighbors share a side" {
  tiles = tiles_in(:triangular, sketch("00 20 02"))
  expect tiles.map(tile => tile.neighbors) == [[1], [0, 2, 3], [1], [1]]
}
