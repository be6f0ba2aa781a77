test "one step takes the x axis to the y axis" {
  grid = each(Grid.square, Grid.triangular)
  expect grid.rotate(Point { x: 1 }, 1) == Point { y: 1 }
}

test "steps add up, in either direction" (grid: Grid, x: i16, y: i16, first: i8, second: i8) {
  point = Point { x, y }
  expect grid.rotate(grid.rotate(point, first), second) == grid.rotate(point, Int(first) + second)
}

test "a piece is turned before it's slid" {
  placement = Placement { turn: 1, shift: Point { x: 10 } }
  expect Grid.square.place(Point { x: 2, y: 1 }, placement) == Point { x: 9, y: 2 }
}
