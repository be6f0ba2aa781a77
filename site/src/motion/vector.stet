// Points and boxes as they're drawn, with y pointing down. Angles are in radians, clockwise.
import math { pi, tau }
import ../rules/grid { Grid, Point }

const row_height = 0.8660254037844386  // That's the height of a triangle whose sides are 1.

pub data Vector { x: F64 = 0.0, y: F64 = 0.0 }
pub Vector is vector

pub fn Vector.of(grid: Grid, point: Point) -> Vector {
  (x, y) = (F64(point.x), F64(point.y))
  if grid == :square { Vector { x, y } } else { Vector { x: x + y / 2.0, y: y * row_height } }
}

pub fn drawn(grid: Grid, points: [Point]) -> List<Vector> {
  points.map(point => Vector.of(grid, point))
}

// The nearest point whose coordinates are multiples of `spacing`.
pub fn Vector.on_grid(self, grid: Grid, spacing: Int) -> Point {
  y = if grid == :square { @y } else { @y / row_height }
  x = if grid == :square { @x } else { @x - y / 2.0 }
  (column, row) = (rounded(x / F64(spacing)), rounded(y / F64(spacing)))

  // Where the axes slant, rounding each by itself can be a step out.
  nearby = [(0, 0), (1, 0), (0, 1), (-1, 0), (0, -1)].map(((across, down)) => Point {
    x: (column + across) * spacing,
    y: (row + down) * spacing,
  })

  nearby.min_by(point => (Vector.of(grid, point) - self).length()) else panic("there are five")
}

pub fn Vector.length(self) -> F64 { @x.hypot(@y) }
pub fn Vector.angle(self) -> F64 { @y.atan2(@x) }

pub fn Vector.turned(self, angle: F64) -> Vector {
  (cos, sin) = (angle.cos(), angle.sin())
  Vector { x: @x * cos - @y * sin, y: @x * sin + @y * cos }
}

pub fn rounded(number: F64) -> Int {
  number.round().to_int() else panic("a position isn't finite")
}

// The same turn, made the shorter way round.
pub fn shortest(angle: F64) -> F64 { (angle + pi).floor_mod(tau) - pi }

pub data Bounds { low: Vector, high: Vector }

pub fn Bounds.around(points: [Vector], margin: F64 = 0.0) -> Bounds {
  var low = points[0], high = points[0]
  for point in points {
    low = Vector { x: min(low.x, point.x), y: min(low.y, point.y) }
    high = Vector { x: max(high.x, point.x), y: max(high.y, point.y) }
  }

  Bounds {
    low: low - Vector { x: margin, y: margin },
    high: high + Vector { x: margin, y: margin },
  }
}

pub fn Bounds.middle(self) -> Vector { (@low + @high) / 2.0 }
pub fn Bounds.extent(self) -> Vector { @high - @low }

pub fn Bounds.including(self, other: Bounds) -> Bounds {
  Bounds.around([@low, @high, other.low, other.high])
}

// Goes part of the way to the goal, or all of it once that's close.
pub fn Bounds.toward(self, goal: Bounds, part: F64) -> Bounds {
  if (goal.low - @low).length() + (goal.high - @high).length() < 0.5 { return goal }
  Bounds { low: @low + (goal.low - @low) * part, high: @high + (goal.high - @high) * part }
}
