// The drawings that the mat and the shelf share. Their colors are in style.css.
import ./motion/film { Film }
import ./motion/rig { Rig, Stance }
import ./motion/vector { Bounds, Vector }
import ./playback
import ./rules/chain { Hinge }
import ./rules/dissection { Dissection }

const leaf_length = 27.0

pub type Paint = red | yellow | blue | green | purple | white | pink

pub fn paint(piece: Int) -> Paint { Paint.all[piece] }

pub fn pair_name(hinge: Hinge) -> Text {
  "{paint(hinge.first).name} and {paint(hinge.second).name}"
}

pub fn points_text(corners: [Vector]) -> Text {
  corners.map(corner => "{corner.x.to_fixed(2)},{corner.y.to_fixed(2)}").join(" ")
}

pub fn view_box(bounds: Bounds) -> Text {
  "{bounds.low.x} {bounds.low.y} {bounds.extent().x} {bounds.extent().y}"
}

// A hinge has a leaf on each of its pieces, which shows which two it joins where several meet.
pub view Hinges(rig: Rig, pose: [Stance]) {
  for hinge in rig.chain.hinges key "{hinge.first} {hinge.second}" {
    pin = rig.locate(pose, hinge.first, hinge.at)
    tips = [hinge.first, hinge.second].map(piece => {
      pin + Vector { x: leaf_length }.turned(rig.inward(piece, hinge.at) + pose[piece].angle)
    })
    leaves = points_text([tips[0], pin, tips[1]])
    <g class="hinge">
      <polyline class="leaf-edge" points={leaves}/>
      <polyline class="leaf" points={leaves}/>
      <circle class="pin" cx={pin.x} cy={pin.y} r="10"/>
      <circle class="rivet" cx={pin.x} cy={pin.y} r="3"/>
    </g>
  }
}

pub view Loop(solution: Dissection) {
  live film = Film(solution)
  live pose = @film.pose_at(playback.seconds)
  live frame = view_box(@film.close_up(@pose))

  <svg
    class="loop"
    viewBox={@frame}
    role="img"
    aria-label="A chain swinging from {solution.title()}"
  >
    for piece, corners in @film.rig.shapes(@pose) key piece {
      <polygon class="piece {paint(piece).name}" points={points_text(corners)}/>
    }
    <Hinges rig={@film.rig} pose={@pose}/>
  </svg>
}
