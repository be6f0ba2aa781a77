// Henry Dudeney's triangle and square of 1902. His cuts have irrational lengths, so this triangle
// is 0.15% taller than an equilateral one, which puts every corner on a whole number. The square is
// exact.
import ./chain { Hinge, pinned }
import ./dissection { Dissection, Figure }
import ./grid { Point }

const left = Point { x: 0, y: 392 }
const apex = Point { x: 226, y: 0 }
const right = Point { x: 452, y: 392 }
const left_middle = Point { x: 113, y: 196 }
const right_middle = Point { x: 339, y: 196 }

// A long cut goes from left_base to right_middle, and two short ones meet it at right angles.
const left_base = Point { x: 115, y: 392 }
const right_base = Point { x: 341, y: 392 }
const lower_foot = Point { x: 211, y: 308 }
const upper_foot = Point { x: 243, y: 280 }

pub fn triangle_to_square() -> Dissection {
  pieces: List<List<Point>> = [
    [left_middle, apex, right_middle, lower_foot],
    [left, left_middle, lower_foot, left_base],
    [upper_foot, right_middle, right, right_base],
    [left_base, upper_foot, right_base],
  ]
  hinges = [
    Hinge { first: 0, second: 1, at: left_middle },
    Hinge { first: 0, second: 2, at: right_middle },
    Hinge { first: 2, second: 3, at: right_base },
  ]
  corners = [(224, 0), (420, 224), (196, 420), (0, 196)].map(((x, y)) => Point { x, y })
  chain = pinned(:square, pieces, hinges) catch _ { panic("Dudeney's hinges were refused") }
  triangle = Figure { name: "triangle", outline: [left, apex, right] }
  Dissection.of(chain, triangle, Figure { name: "square", outline: corners }, [0, 2, 2, 0])
    else panic("Dudeney's chain didn't close")
}
