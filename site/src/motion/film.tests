import ../rules/puzzles { Code }
import ../rules/samples { every_kind }
import ./checks { is_copy, pins_hold, shapes_hold }
import ./vector { rounded }

test "a film rests on both figures, and moves between them without a jump or a broken pin" {
  set_time_limit(120s)
  puzzle = every_kind[each(0..every_kind.size)].build()
  (film, chain) = (Film(puzzle, travel: Vector { x: 600.0 }), puzzle.chain)
  half = rounded(60.0 * (rest_seconds + film.swing_seconds))
  frames = List.filled_by(2 * half + 30, frame => film.pose_at(F64(frame) / 60.0))
  corners = frames.map(pose => film.rig.shapes(pose).flatten())
  expect is_copy(chain.grid, corners[60], chain.laid(puzzle.closing).flatten())
  expect is_copy(chain.grid, corners[half + 60], chain.pieces.flatten())
  expect frames.all(pose => pins_hold(film.rig, pose) and shapes_hold(film.rig, pose))
  for frame in 1..frames.size {
    for i, corner in corners[frame] { expect (corner - corners[frame - 1][i]).length() < 30.0 }
  }
}

test "Dudeney's triangle opens outward, like a pair of doors" {
  angles = Film(Code.classic.build()).end.map(stance => stance.angle.to_degrees().round())
  expect angles == [0.0, 180.0, -180.0, -360.0]
}
