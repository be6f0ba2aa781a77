// The chain as it's drawn. It chases the pose that the game wants, and sways on the way.
import ./rig { Pose, Rig, Stance }
import ./vector { shortest }

// These are rates for each second.
const glide = 16.0
const stiffness = 420.0
const damping = 25.0

// The angle by which a piece lags, for each unit that its pin is pulled sideways.
const trailing = 0.003

const longest_tick = 0.008

pub type Springs { pub readonly pose: Pose, spins: List<F64> }

pub fn Springs.new(take pose: Pose) -> Springs { Springs { spins: pose.map(_ => 0.0), pose } }

pub fn Springs.chase(edit self, rig: Rig, goal: [Stance], seconds: F64) {
  var left = seconds
  while left > 0.0 {
    @tick(rig, goal, min(left, longest_tick))
    left -= longest_tick
  }

  if @has_reached(goal) { self = Springs(goal.list()) }
}

fn Springs.tick(edit self, rig: Rig, goal: [Stance], seconds: F64) {
  pins = rig.links.map(link => rig.locate(@pose, link.parent, link.at))
  for piece, wanted in goal {
    edit stance = @pose[piece]
    @spins[piece] += (shortest(wanted.angle - stance.angle) * stiffness - @spins[piece] * damping)
      * seconds
    stance.angle += @spins[piece] * seconds
    stance.middle += (wanted.middle - stance.middle) * (glide * seconds)
  }

  rig.hang(edit @pose)
  for i, link in rig.links {
    pin = rig.locate(@pose, link.parent, link.at)
    sideways = (pin - pins[i]).turned(-(@pose[link.child].middle - pin).angle()).y
    @pose[link.child].angle -= trailing * sideways
  }

  rig.hang(edit @pose)
}

fn Springs.has_reached(self, goal: [Stance]) -> Bool {
  for piece, wanted in goal {
    if (wanted.middle - @pose[piece].middle).length() > 0.1 { return false }
    if shortest(wanted.angle - @pose[piece].angle).abs() > 0.001 { return false }
  }

  @spins.all(spin => spin.abs() < 0.02)
}
