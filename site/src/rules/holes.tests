import ./polygon { sketch }

const square = sketch("00 10 11 01")

fn holes_in(figure: Str, pieces: [Str]) -> List<(Int, Int)> {
  holes_for(square, [sketch(figure)], pieces.map(it => sketch(it))).map(by => (by.x, by.y)).sorted()
}

test "each hole of the shape is found, though another is open or touches it at a corner" {
  expect holes_in("00 30 31 01", ["10 20 21 11"]) == [(0, 0), (200, 0)]
  expect holes_in("00 20 22 02", ["10 20 21 11", "01 11 12 02"]) == [(0, 0), (100, 100)]
}

test "a piece that sticks out of the figure still walls a hole" {
  expect holes_in("00 20 21 01", ["10 40 43 13"]) == [(0, 0)]
}

test "a gap that's larger than the shape, or that's been filled, is no hole for it" {
  expect holes_in("00 30 31 01", ["20 30 31 21"]).is_empty()
  expect holes_in("00 20 21 01", ["20 21 11"]).is_empty()
  expect holes_in("00 20 21 01", ["00 10 11 01", "10 20 21 11"]).is_empty()
}
