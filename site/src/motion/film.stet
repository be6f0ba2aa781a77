// A solution's animation, in which the chain swings from one figure to the other and back.
import math { pi, tau }
import ../rules/dissection { Dissection }
import ../rules/grid { Placement }
import ./rig { Pose, Rig, Stance, mean }
import ./vector { Bounds, Vector, shortest }

const rest_seconds = 1.5
const shortest_swing_seconds = 3.0
const top_speed = 700.0
const sampled_poses = 16

pub type Film { pub readonly rig: Rig, start: Pose, end: Pose, swing_seconds: F64 }

// The second figure's middle ends up `travel` away from the first's.
pub fn Film.new(solution: Dissection, travel: Vector = Vector {}) -> Film {
  rig = Rig(solution.chain)
  start = rig.pose(solution.closing.map(_ => Placement {}))
  var end = rig.pose(solution.closing)
  shift = middle_of(rig, start) + travel - middle_of(rig, end)
  for edit stance in end { stance.middle += shift }
  unwind(rig, edit end)
  var film = Film { rig, start, end, swing_seconds: shortest_swing_seconds }

  // The end of a long chain would whip round too fast to follow.
  film.swing_seconds =
    max(film.swing_seconds, film.longest_stride() * F64(sampled_poses) / top_speed)
  film
}

fn middle_of(rig: Rig, pose: [Stance]) -> Vector {
  Bounds.around(rig.shapes(pose).flatten()).middle()
}

// A hinge could reach its angle either way round. This picks the way that a real one would go, in
// which the two pinned corners don't pass through each other.
fn unwind(rig: Rig, edit pose: [Stance]) {
  for link in rig.links {
    opening = (rig.inward(link.child, link.at) - rig.inward(link.parent, link.at)).floor_mod(tau)
    swung = (opening + pose[link.child].angle - pose[link.parent].angle).floor_mod(tau)
    pose[link.child].angle = pose[link.parent].angle + swung - opening
  }

  // The chain as a whole spins as little as it can.
  spin = pose.sum(stance => stance.angle) / F64(pose.size)
  for edit stance in pose { stance.angle += shortest(spin) - spin }
}

pub fn Film.one_way_seconds(self) -> F64 { rest_seconds + @swing_seconds }

// The film begins by resting on the second figure, since that's where a player finishes.
pub fn Film.pose_at(self, seconds: F64) -> Pose {
  half = @one_way_seconds()
  part = max(seconds.floor_mod(half) - rest_seconds, 0.0) / @swing_seconds
  eased = (1.0 - (part * pi).cos()) / 2.0
  @part_way(if seconds.floor_mod(2.0 * half) < half { 1.0 - eased } else { eased })
}

fn Film.part_way(self, part: F64) -> Pose {
  var pose = @end.map(stance => Stance { middle: Vector {}, angle: stance.angle * part })
  @rig.hang(edit pose)
  shift = balance(@start) * (1.0 - part) + balance(@end) * part - balance(pose)
  for edit stance in pose { stance.middle += shift }
  pose
}

fn balance(pose: [Stance]) -> Vector { mean(pose.map(stance => stance.middle)) }

// Every corner, at even steps through the swing.
fn Film.samples(self) -> List<List<Vector>> {
  List.filled_by(
    sampled_poses + 1,
    i => @rig.shapes(@part_way(F64(i) / F64(sampled_poses))).flatten(),
  )
}

// The furthest that a corner goes from one sample to the next.
fn Film.longest_stride(self) -> F64 {
  samples = @samples()
  var longest = 0.0
  for i in 1..samples.size {
    for j, corner in samples[i] {
      longest = max(longest, (corner - samples[i - 1][j]).length())
    }
  }

  longest
}

// The space that the whole swing needs.
pub fn Film.bounds(self) -> Bounds { Bounds.around(@samples().flatten(), margin: 20.0) }

// Just the space for both figures and this pose, so that a small picture zooms out as the chain
// opens.
pub fn Film.close_up(self, pose: [Stance]) -> Bounds {
  shapes = @rig.shapes(@start) + @rig.shapes(@end) + @rig.shapes(pose)
  Bounds.around(shapes.flatten(), margin: 40.0)
}
