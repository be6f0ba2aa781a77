test "no point of the grid is nearer than the one that's chosen" (grid: Grid, x: i16, y: i16) {
  place = Vector { x: F64(x), y: F64(y) }
  chosen = place.on_grid(grid, 100)
  expect chosen.x % 100 == 0 and chosen.y % 100 == 0
  for across in -2..=2 {
    for down in -2..=2 {
      rival = chosen.plus(Point { x: 100 * across, y: 100 * down })
      expect (Vector.of(grid, chosen) - place).length()
        <= (Vector.of(grid, rival) - place).length() + 0.000001
    }
  }
}
