// An edge mark stands at the edge of a close view, and points to patches that the view leaves out.
import ../rules/darkness { Patch }
import ../rules/geometry { Point }
import ../shapes/vector { Vector }
import ./frame { Frame }

// A mark is a disk that's drawn out to a point. These are in meters from its middle.
pub const radius = 2.1
pub const tip = 3.5

// A mark's middle is this far inside the picture, and if it can be, this far from any pole's.
const inset = 4.0
const pole_clearance = 7.0

// Marks stand at fixed places round the edge, which are far enough apart that none overlap.
const steps = 8

type Step = Int where 0 <= it <= steps
data Place { column: Step, row: Step }

const places: List<Place> = List.filled_by(steps, step => step).flat_map(step => {
  [(step, 0), (steps, step), (steps - step, steps), (0, steps - step)].map(
    ((column, row)) => Place { column, row }
  )
})

fn Place.spot_in(self, frame: Frame) -> Vector {
  pitch = (frame.span() - 2.0 * inset) / F64(steps)
  frame.corner() + Vector { x: F64(@column), y: F64(@row) } * pitch + inset
}

// `rings` has the middle of the ring of each patch that the mark stands for.
pub data EdgeMark { at: Vector, rings: List<Point> }

// A mark for several patches points to the farthest, since the others lie along the way.
pub fn EdgeMark.heading(self) -> F64 {
  ways = @rings.map(middle => Vector.of(middle) - @at)
  (ways.max_by(way => way.length()) else panic("a mark has a patch")).degrees()
}

pub fn of(frame: Frame, poles: [Point], patches: [Patch]) -> List<EdgeMark> {
  // Each patch that's out of view has a mark, and the marks count just those patches.
  claim every patch in patches {
    not is_hidden(frame, patch) or result.any(mark => mark.rings.has(patch.ring.middle))
  }

  claim result.sum(mark => mark.rings.size) == patches.count(patch => is_hidden(frame, patch))
  claim every mark in result { not mark.rings.is_empty() }
  claim if frame is :whole { result.is_empty() }

  var rings_at = Map<Place, List<Point>>()
  for at, patch in patches {
    invariant every done in patches[..at] {
      not is_hidden(frame, done)
        or rings_at.get(place_toward(frame, poles, done.ring.middle)) is some(rings)
          and rings.has(done.ring.middle)
    }

    invariant rings_at.values().sum(rings => rings.size)
      == patches[..at].count(done => is_hidden(frame, done))

    invariant every _, rings in rings_at { not rings.is_empty() }

    if not is_hidden(frame, patch) { continue }
    place = place_toward(frame, poles, patch.ring.middle)
    rings_at.get_or_insert(place, []).push(patch.ring.middle)
  }

  rings_at.map((place, rings) => EdgeMark { at: place.spot_in(frame), rings })
}

fn is_hidden(frame: Frame, patch: Patch) -> Bool { frame.hides(Vector.of(patch.ring.middle)) }

// Of the places that are clear of the poles, the one that's most nearly on the way from the view's
// middle.
fn place_toward(frame: Frame, poles: [Point], target: Point) -> Place {
  middle = frame.spot_at(Vector { x: 0.5, y: 0.5 })
  places.max_by(place => {
    spot = place.spot_in(frame)
    is_clear = poles.all(pole => (Vector.of(pole) - spot).length() >= pole_clearance)
    (is_clear, (spot - middle).dot(Vector.of(target) - middle) / (spot - middle).length())
  }) else panic("there are places")
}
