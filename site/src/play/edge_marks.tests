import ../city/atlas
import ../rules/ring { Ring }
import ../rules/samples { at }

fn patches_at(middles: [Point]) -> List<Patch> {
  middles.map(middle => Patch { stones: [], ring: Ring { middle, radius: 7 } })
}

// This runs from 65.3 to 134.7 each way.
const central = Frame.close(at(100, 100))

test "patches that lie one way share a mark, which points to the farthest" {
  marks = of(central, [], patches_at([at(137, 103), at(100, 100), at(190, 100), at(100, 10)]))
  expect marks.map(mark => (mark.at.rounded(), mark.rings.size, mark.heading().round()))
    == [(at(131, 100), 2, 90.0), (at(100, 69), 1, 0.0)]
}

test "a mark steps aside for a pole, even one whose middle is out of view" {
  marks = of(central, [each(at(130, 100), at(136, 100))], patches_at([at(190, 101)]))
  expect marks.map(mark => mark.at.rounded()) == [at(131, 108)]
}

type DistrictNumber = Int where 0 <= it < 12

test "marks are whole, at the edge, clear of each other and the poles, and show the way" (
  number: DistrictNumber,
  middle: Point,
  rings: List<Point>,
) {
  (frame, poles) = (Frame.close(middle), atlas.districts[number].plan.poles)
  center = frame.spot_at(Vector { x: 0.5, y: 0.5 })
  marks = of(frame, poles, patches_at(rings))
  for i, mark in marks {
    gap = frame.span() / 2.0 - max((mark.at - center).x.abs(), (mark.at - center).y.abs())
    expect tip < gap < tip + 1.0
    expect marks[..i].all(other => (other.at - mark.at).length() > 2.0 * tip)

    // A lamp is drawn 4.6 meters round its pole.
    expect poles.all(pole => (Vector.of(pole) - mark.at).length() > 4.6 + radius)
    expect mark.rings.all(
      ring => degrees_between(mark.at - center, Vector.of(ring) - center) < 25.0
    )
    expect mark.rings.any(ring => {
      degrees_between(Vector.along(mark.heading()), Vector.of(ring) - mark.at) < 0.01
    })
  }
}

fn degrees_between(first: Vector, second: Vector) -> F64 {
  first.cross(second).atan2(first.dot(second)).to_degrees().abs()
}
