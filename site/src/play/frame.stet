// How much of the district the picture shows: all of it, or a close view that's three times as
// large.
import ../rules/darkness { Patch }
import ../rules/geometry { Point }
import ../shapes/vector { Vector }

// The whole picture shows this many meters past each edge of the district, so that rings have room.
pub const margin = 4.0
const whole_span = F64(geometry.side) + 2.0 * margin

// A close view is centered on its point, as nearly as the whole picture's edges allow.
pub type Frame = whole | close(Point)

pub fn Frame.on_smallest(patches: [Patch]) -> Frame {
  smallest = patches.min_by(patch => patch.stones.size) else return :whole
  :close(smallest.ring.middle)
}

pub fn Frame.zoom(self) -> F64 {
  if self is :whole { 1.0 } else { 3.0 }
}

// The picture's width and height, in meters.
pub fn Frame.span(self) -> F64 { whole_span / @zoom() }

// The spot at the picture's top left.
pub fn Frame.corner(self) -> Vector {
  :close(middle) = self else return Vector { x: -margin, y: -margin }
  Vector { x: start_around(middle.x, @span()), y: start_around(middle.y, @span()) }
}

fn start_around(middle: geometry.Coordinate, span: F64) -> F64 {
  (F64(middle) - span / 2.0).clamp(-margin, whole_span - margin - span)
}

// A share runs from 0 at the picture's top left to 1 at its bottom right.
pub fn Frame.share_of(self, spot: Vector) -> Vector { (spot - @corner()) / @span() }
pub fn Frame.spot_at(self, share: Vector) -> Vector { share * @span() + @corner() }

// Whether a spot is outside the close view. The whole view hides nothing.
pub fn Frame.hides(self, spot: Vector) -> Bool {
  (corner, span) = (@corner(), @span())
  self is :close(_)
    and not (corner.x <= spot.x <= corner.x + span and corner.y <= spot.y <= corner.y + span)
}
