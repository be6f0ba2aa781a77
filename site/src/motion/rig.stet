// A chain in the middle of a swing, when its pieces may be at any angle.
import math { tau }
import ../rules/chain { Chain }
import ../rules/grid { Placement, Point }
import ../rules/links { Link, links_from }
import ./vector { Vector, drawn }

// Where one piece's middle is, and how far the piece has turned.
pub data Stance { middle: Vector, angle: F64 }

pub type Pose = List<Stance>

pub type Rig {
  pub readonly chain: Chain,
  pub readonly links: List<Link>,
  pub readonly middles: List<Vector>,
}

pub fn Rig.new(chain: Chain) -> Rig {
  middles = chain.pieces.map(piece => mean(drawn(chain.grid, piece)))
  Rig { chain, links: links_from(chain, chain.handles), middles }
}

pub fn mean(points: [Vector]) -> Vector {
  Vector { x: points.sum(it => it.x), y: points.sum(it => it.y) } / F64(points.size)
}

pub fn Rig.step_angle(self) -> F64 { tau / F64(@chain.grid.steps) }

pub fn Rig.pose(self, placements: [Placement]) -> Pose {
  List.filled_by(placements.size, piece => {
    angle = F64(placements[piece].turn) * @step_angle()
    shift = Vector.of(@chain.grid, placements[piece].shift)
    Stance { middle: @middles[piece].turned(angle) + shift, angle }
  })
}

// Where a point of a piece has gone.
pub fn Rig.locate(self, pose: [Stance], piece: Int, point: Point) -> Vector {
  pose[piece].middle + (Vector.of(@chain.grid, point) - @middles[piece]).turned(pose[piece].angle)
}

pub fn Rig.shapes(self, pose: [Stance]) -> List<List<Vector>> {
  List.filled_by(
    pose.size,
    piece => @chain.pieces[piece].map(corner => @locate(pose, piece, corner)),
  )
}

// Slides each piece onto its parent's pin. Every pose goes through this before it's drawn.
pub fn Rig.hang(self, edit pose: [Stance]) {
  for link in @links {
    gap = @locate(pose, link.parent, link.at) - @locate(pose, link.child, link.at)
    pose[link.child].middle += gap
  }
}

// The direction that points into a piece from one of its corners, before the piece is turned.
pub fn Rig.inward(self, piece: Int, corner: Point) -> F64 {
  corners = @chain.pieces[piece]
  at = corners.find(corner) else panic("a hinge isn't at a corner")
  ahead = Vector.of(@chain.grid, corners[(at + 1) % corners.size].minus(corner)).angle()
  behind = Vector.of(@chain.grid, corners[(at - 1).floor_mod(corners.size)].minus(corner)).angle()
  ahead + (behind - ahead).floor_mod(tau) / 2.0
}
