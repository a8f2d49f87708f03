// The shape that a lamp throws, before any building cuts into it.
import ./geometry { Point }

// A compass bearing in whole degrees. North is 0, and east is 90.
pub type Bearing = Int where 0 <= it < 360

// How wide a lamp's wedge is, in degrees. It's even, so that both edges fall on whole bearings.
pub type Spread = Int where 10 <= it <= 120 and it % 2 == 0

pub fn bearing(degrees: Int) -> Bearing { degrees.floor_mod(360) }

// The turn from one bearing to another the short way round, which is positive if it's clockwise.
pub fn turn_between(from: Bearing, to: Bearing) -> Int {
  claim -180 <= result < 180 and bearing(from + result) == to

  (to - from + 180).floor_mod(360) - 180
}

const arrow_length = 100_000

type Reach = Int where -arrow_length <= it <= arrow_length

// Each bearing as an arrow in whole numbers. Two wedges that meet at a bearing use the very same
// arrow, so there's never a crack between them.
data Arrow { east: Reach, south: Reach }

const arrows: List<Arrow> = List.filled_by(360, degrees => arrow_along(F64(degrees).to_radians()))

fn arrow_along(radians: F64) -> Arrow {
  Arrow { east: scaled(radians.sin()), south: scaled(-radians.cos()) }
}

fn scaled(part: F64) -> Reach {
  (part * F64(arrow_length)).round().to_int_clamped(-arrow_length, arrow_length)
}

pub data Wedge { tip: Point, aim: Bearing, spread: Spread }

pub fn Wedge.left_edge(self) -> Bearing { bearing(@aim - @spread / 2) }
pub fn Wedge.right_edge(self) -> Bearing { bearing(@aim + @spread / 2) }

// A wedge includes its edges.
pub fn Wedge.contains(self, point: Point) -> Bool {
  (east, south) = (point.x - @tip.x, point.y - @tip.y)
  (left, right) = (arrows[@left_edge()], arrows[@right_edge()])
  left.east * south >= left.south * east and right.east * south <= right.south * east
}
