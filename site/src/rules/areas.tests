// A measure that tests compare shapes by. The rules themselves need no areas.
import ./grid { Point, twist }
import ./polygon { edges }

// It's negative if the corners run counterclockwise.
pub fn double_area(polygon: [Point]) -> Int {
  edges(polygon).sum(side => twist(Point {}, side.from, side.to))
}
