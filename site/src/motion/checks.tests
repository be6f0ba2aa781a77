// What has to be true of any pose that's drawn.
import ../rules/grid { Grid, Point }
import ./rig { Rig, Stance }
import ./vector { Vector }

pub fn are_near(a: Vector, b: Vector) -> Bool { (a - b).length() < 0.000001 }

pub fn pins_hold(rig: Rig, pose: [Stance]) -> Bool {
  rig.chain.hinges.all(
    it => are_near(rig.locate(pose, it.first, it.at), rig.locate(pose, it.second, it.at))
  )
}

// Whether the drawn corners are the exact ones, all slid by the same amount.
pub fn is_copy(grid: Grid, drawn: [Vector], exact: [Point]) -> Bool {
  shifts = List.filled_by(exact.size, i => drawn[i] - Vector.of(grid, exact[i]))
  shifts.all(shift => are_near(shift, shifts[0]))
}
