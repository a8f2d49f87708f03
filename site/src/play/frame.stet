// How much of the district the picture shows: all of it, or a close view that's three times as
// large.
import ../rules/darkness { Patch }
import ../rules/geometry { Point }
import ../shapes/vector { Vector }

// The whole picture shows this many meters past each edge of the district, so that rings have room.
pub const margin = 4.0
const whole_span = F64(geometry.side) + 2.0 * margin

// A close view is centered on its point, as nearly as the whole picture's edges allow.
pub type Frame = whole | close(Point)

pub fn Frame.on_smallest(patches: [Patch]) -> Frame {
  claim (result is :whole) == patches.is_empty()
  claim if result is :close(middle) {
    any patch in patches {
      patch.ring.middle == middle
        and every other in patches { patch.stones.size <= other.stones.size }
    }
  }

  smallest = patches.min_by(patch => patch.stones.size) else return :whole
  :close(smallest.ring.middle)
}

pub fn Frame.zoom(self) -> F64 {
  if self is :whole { 1.0 } else { 3.0 }
}

// The picture's width and height, in meters.
pub fn Frame.span(self) -> F64 { whole_span / @zoom() }

// The spot at the picture's top left.
pub fn Frame.corner(self) -> Vector {
  :close(middle) = self else return Vector { x: -margin, y: -margin }
  Vector { x: start_around(middle.x, @span()), y: start_around(middle.y, @span()) }
}

fn start_around(middle: geometry.Coordinate, span: F64) -> F64 {
  (F64(middle) - span / 2.0).clamp(-margin, whole_span - margin - span)
}

// A share runs from 0 at the picture's top left to 1 at its bottom right.
pub fn Frame.share_of(self, spot: Vector) -> Vector { (spot - @corner()) / @span() }
pub fn Frame.spot_at(self, share: Vector) -> Vector { share * @span() + @corner() }

// Whether a spot is outside the close view. The whole view hides nothing.
pub fn Frame.hides(self, spot: Vector) -> Bool {
  (corner, span) = (@corner(), @span())
  self is :close(_)
    and not (corner.x <= spot.x <= corner.x + span and corner.y <= spot.y <= corner.y + span)
}

// This allows for rounding, in meters.
const hair = 1e-9

// A close view is a third as wide as the whole picture, which runs from -4 to 204, and shows
// nothing outside it. It's off center only where that edge stops it.
pub proof fn is_placed(middle: Point) {
  spec start = Frame.close(middle).spot_at(Vector { x: 0.0, y: 0.0 })
  spec end = Frame.close(middle).spot_at(Vector { x: 1.0, y: 1.0 })
  claim is_placed_along(start.x, end.x, F64(middle.x))
  claim is_placed_along(start.y, end.y, F64(middle.y))
}

spec fn is_placed_along(start: F64, end: F64, middle: F64) -> Bool {
  off_center = (start + end) / 2.0 - middle
  ((end - start) * 3.0 - 208.0).abs() <= hair
    and start >= -4.0 - hair
    and end <= 204.0 + hair
    and (off_center <= hair or start <= -4.0 + hair)
    and (off_center >= -hair or end >= 204.0 - hair)
}

// Nobody is shown a close view that cuts off the ring that it's for. The widest reaches 29 meters.
pub proof fn shows_its_ring(middle: Point, spot: Vector) {
  require -3.9 <= spot.x <= 203.9 and -3.9 <= spot.y <= 203.9
  require (spot.x - F64(middle.x)).abs() <= 29.0 and (spot.y - F64(middle.y)).abs() <= 29.0
  claim not Frame.close(middle).hides(spot)
}

// A press where a spot is placed is taken to be on that spot.
pub proof fn points_at_what_is_shown(frame: Frame, spot: Vector) {
  require -4.0 <= spot.x <= 204.0 and -4.0 <= spot.y <= 204.0

  spec pointed = frame.spot_at(frame.share_of(spot))
  claim (pointed.x - spot.x).abs() <= hair and (pointed.y - spot.y).abs() <= hair
}
