// Why one move after another is the same as a single move.
part of grid

proof fn turns_add_up(
  grid: Grid,
  point: Point,
  landed: Point,
  shift: Point,
  first: Int,
  second: Int,
) {
  require first >= 0 and second >= 0
  require (landed.x - shift.x, landed.y - shift.y) == grid.turned(point, first)

  spec (p, q) = (grid.turned(landed, second), grid.turned(shift, second))
  claim (p.0 - q.0, p.1 - q.1) == grid.turned(point, first + second)

  if second > 0 { turns_add_up(grid, point, landed, shift, first, second - 1) }
}

// If `both` turns as far as two moves do, it agrees with them at every point or at none.
pub proof fn moves_combine(
  grid: Grid,
  first: Placement,
  second: Placement,
  both: Placement,
  point: Point,
  landed: Point,
) {
  require grid.is_same_turn(both.turn, first.turn + second.turn)
  require (landed.x, landed.y) == grid.landing(point, first)
  claim (grid.landing(point, both) == grid.landing(landed, second))
    == ((both.shift.x, both.shift.y) == grid.landing(first.shift, second))

  (a, b) = (first.turn.floor_mod(grid.steps), second.turn.floor_mod(grid.steps))
  prove both.turn.floor_mod(grid.steps)
    == if a + b < grid.steps { a + b } else { a + b - grid.steps }

  turns_add_up(grid, point, landed, first.shift, a, b)
}
