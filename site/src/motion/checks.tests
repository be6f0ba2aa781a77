// What has to be true of any pose that's drawn.
import ../rules/grid { Grid, Point }
import ./rig { Rig, Stance }
import ./vector { Vector, drawn }

pub fn are_near(a: Vector, b: Vector) -> Bool { (a - b).length() < 0.000001 }

pub fn pins_hold(rig: Rig, pose: [Stance]) -> Bool {
  rig.chain.hinges.all(
    it => are_near(rig.locate(pose, it.first, it.at), rig.locate(pose, it.second, it.at))
  )
}

// Whether each piece has only been turned and slid, and so isn't mirrored or stretched.
pub fn shapes_hold(rig: Rig, pose: [Stance]) -> Bool {
  for piece, shape in rig.shapes(pose) {
    at_home = drawn(rig.chain.grid, rig.chain.pieces[piece])
    angle = (shape[1] - shape[0]).angle() - (at_home[1] - at_home[0]).angle()
    for i, corner in at_home {
      (reach, heading) = ((corner - at_home[0]).length(), (corner - at_home[0]).angle() + angle)
      expected = shape[0] + Vector { x: heading.cos(), y: heading.sin() } * reach
      if not are_near(shape[i], expected) { return false }
    }
  }

  true
}

// Whether the drawn corners are the exact ones, all slid by the same amount.
pub fn is_copy(grid: Grid, corners: [Vector], exact: [Point]) -> Bool {
  shifts = List.filled_by(exact.size, i => corners[i] - Vector.of(grid, exact[i]))
  shifts.all(shift => are_near(shift, shifts[0]))
}
