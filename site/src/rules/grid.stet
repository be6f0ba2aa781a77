// Points, and the ways that a piece may be laid down. Every coordinate is a whole number, so the
// rules never have to decide what's close enough.
import json { Json }

part proofs/two_moves

// The length of a cell's side. It's fine enough for cuts that don't follow the grid's lines.
pub const cell_side = 100

pub data Point { x: Int = 0, y: Int = 0 }
pub Point is Json

pub fn Point.plus(self, other: Point) -> Point { Point { x: @x + other.x, y: @y + other.y } }
pub fn Point.minus(self, other: Point) -> Point { Point { x: @x - other.x, y: @y - other.y } }
pub fn Point.negated(self) -> Point { Point { x: -@x, y: -@y } }
pub fn Point.is_on_grid(self) -> Bool { @x % cell_side == 0 and @y % cell_side == 0 }

// Twice the area of a triangle. It's positive if the corners run clockwise on the screen, negative
// in a mirror, and zero if they're in line.
pub fn twist(a: Point, b: Point, c: Point) -> Int {
  claim result == exact_twist(a, b, c)

  (b.x - a.x) * (c.y - a.y) - (b.y - a.y) * (c.x - a.x)
}

// The x axis points right. The y axis is one step clockwise from it, so it slants on the triangular
// grid, where a step is a sixth of a circle.
pub table Grid | steps: Int {
  square       | 4
  triangular   | 6
}

pub Grid is Json

// Turns a point clockwise about the origin.
fn Grid.rotate(self, point: Point, turn: Int) -> Point {
  (x, y) = (point.x, point.y)
  match (self, turn.floor_mod(@steps)) {
    (:square, 1) => Point { x: -y, y: x }
    (:square, 2) | (:triangular, 3) => Point { x: -x, y: -y }
    (:square, 3) => Point { x: y, y: -x }
    (:triangular, 1) => Point { x: -y, y: x + y }
    (:triangular, 2) => Point { x: -x - y, y: x }
    (:triangular, 4) => Point { x: y, y: -x - y }
    (:triangular, 5) => Point { x: x + y, y: -x }
    else => point
  }
}

// A piece is turned by some steps and then slid. There's no way to write a reflection.
pub data Placement { turn: Int = 0, shift: Point = Point {} }
pub Placement is Json

// Where a point lands, in numbers that can't overflow.
pub spec fn Grid.landing(self, point: Point, placement: Placement) -> (Int, Int) {
  (x, y) = @turned(point, placement.turn.floor_mod(@steps))
  (x + placement.shift.x, y + placement.shift.y)
}

spec fn Grid.turned(self, point: Point, steps: Int) -> (Int, Int) {
  if steps <= 0 { return (point.x, point.y) }
  (x, y) = @turned(point, steps - 1)
  (-y, if self == :square { x } else { x + y })
}

pub spec fn Grid.is_same_turn(self, turn: Int, other: Int) -> Bool {
  turn.floor_mod(@steps) == other.floor_mod(@steps)
}

// How many steps clockwise lead from one turn to another. It can't overflow, whatever they are.
pub fn Grid.steps_between(self, from: Int, to: Int) -> Int {
  claim result == (to - from).floor_mod(@steps)

  (to.floor_mod(@steps) - from.floor_mod(@steps)).floor_mod(@steps)
}

pub fn Grid.place(self, point: Point, placement: Placement) -> Point {
  claim (result.x, result.y) == @landing(point, placement)

  @rotate(point, placement.turn).plus(placement.shift)
}

// Whether `laid` is where these points land.
pub spec fn Grid.lays(self, points: [Point], placement: Placement, laid: [Point]) -> Bool {
  laid.size == points.size
    and every i, point in points { (laid[i].x, laid[i].y) == @landing(point, placement) }
}

// Whether any two corners are as far apart as they were, and any three run the same way round.
pub spec fn Grid.keeps_shape(self, before: [Point], after: [Point]) -> Bool {
  after.size == before.size and every i in 0..before.size {
    every j in 0..before.size {
      @squared_distance(after[i], after[j]) == @squared_distance(before[i], before[j])
        and every k in 0..before.size {
          exact_twist(after[i], after[j], after[k]) == exact_twist(before[i], before[j], before[k])
        }
    }
  }
}

spec fn Grid.squared_distance(self, a: Point, b: Point) -> Int {
  opaque
  squared_length(self, b.x - a.x, b.y - a.y)
}

pub spec fn exact_twist(a: Point, b: Point, c: Point) -> Int {
  opaque
  cross(b.x - a.x, b.y - a.y, c.x - a.x, c.y - a.y)
}

pub fn Grid.place_all(self, points: [Point], placement: Placement) -> List<Point> {
  claim @lays(points, placement, result)
  claim @keeps_shape(points, result) by { laying_keeps_shape(self, points, placement, result) }

  points.map(point => @place(point, placement))
}

// The placement with this turn that takes one point to another.
pub fn Grid.taking(self, from: Point, to: Point, turn: Int) -> Placement {
  claim @landing(from, result) == (to.x, to.y) and result.turn == turn

  Placement { turn, shift: to.minus(@rotate(from, turn)) }
}

pub fn Placement.slid(self, by: Point) -> Placement {
  Placement { turn: @turn, shift: @shift.plus(by) }
}

// It's positive if (u, v) is clockwise from (x, y), and a mirror would negate it.
spec fn cross(x: Int, y: Int, u: Int, v: Int) -> Int { x * v - y * u }

spec fn Grid.turned_twist(self, a: Point, b: Point, c: Point, steps: Int) -> Int {
  (p, q, r) = (@turned(a, steps), @turned(b, steps), @turned(c, steps))
  cross(q.0 - p.0, q.1 - p.1, r.0 - p.0, r.1 - p.1)
}

proof fn turning_keeps_twist(grid: Grid, a: Point, b: Point, c: Point, steps: Int) {
  claim grid.turned_twist(a, b, c, steps) == grid.turned_twist(a, b, c, 0)

  if steps > 0 { turning_keeps_twist(grid, a, b, c, steps - 1) }
}

pub proof fn never_mirrors(grid: Grid, placement: Placement, a: Point, b: Point, c: Point) {
  spec (p, q, r) =
    (grid.landing(a, placement), grid.landing(b, placement), grid.landing(c, placement))
  claim cross(q.0 - p.0, q.1 - p.1, r.0 - p.0, r.1 - p.1) == exact_twist(a, b, c)

  turning_keeps_twist(grid, a, b, c, placement.turn.floor_mod(grid.steps))
}

spec fn squared_length(grid: Grid, x: Int, y: Int) -> Int {
  if grid == :square { x * x + y * y } else { x * x + x * y + y * y }
}

spec fn Grid.turned_length(self, a: Point, b: Point, steps: Int) -> Int {
  (from, to) = (@turned(a, steps), @turned(b, steps))
  squared_length(self, to.0 - from.0, to.1 - from.1)
}

proof fn turning_keeps_length(grid: Grid, a: Point, b: Point, steps: Int) {
  claim grid.turned_length(a, b, steps) == grid.turned_length(a, b, 0)

  if steps > 0 { turning_keeps_length(grid, a, b, steps - 1) }
}

pub proof fn never_stretches(grid: Grid, placement: Placement, a: Point, b: Point) {
  spec (from, to) = (grid.landing(a, placement), grid.landing(b, placement))
  claim squared_length(grid, to.0 - from.0, to.1 - from.1) == grid.squared_distance(a, b)

  turning_keeps_length(grid, a, b, placement.turn.floor_mod(grid.steps))
}

proof fn laying_keeps_shape(grid: Grid, points: [Point], placement: Placement, laid: [Point]) {
  require grid.lays(points, placement, laid)
  claim grid.keeps_shape(points, laid)

  prove every i in 0..points.size {
    every j in 0..points.size {
      grid.squared_distance(laid[i], laid[j]) == grid.squared_distance(points[i], points[j])
    }
  } by {
    never_stretches(grid, placement, points[i], points[j])
  }

  prove every i in 0..points.size {
    every j in 0..points.size {
      every k in 0..points.size {
        exact_twist(laid[i], laid[j], laid[k]) == exact_twist(points[i], points[j], points[k])
      }
    }
  } by {
    never_mirrors(grid, placement, points[i], points[j], points[k])
  }
}
