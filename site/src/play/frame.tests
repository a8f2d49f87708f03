import ../rules/paving { Stone }
import ../rules/ring
import ../rules/samples { at }

// The west, north, east and south edges, to the nearest meter.
fn edges(frame: Frame) -> List<F64> {
  (start, end) = (frame.spot_at(Vector {}), frame.spot_at(Vector { x: 1.0, y: 1.0 }))
  [start.x, start.y, end.x, end.y].map(edge => edge.round())
}

test "a close view is centered on its point, unless an edge of the whole picture stops it" {
  expect edges(:whole) == [-4.0, -4.0, 204.0, 204.0]
  expect edges(:close(at(105, 82))) == [70.0, 47.0, 140.0, 117.0]
  expect edges(:close(at(199, 77))) == [135.0, 42.0, 204.0, 112.0]
  expect edges(:close(at(0, 200))) == [-4.0, 135.0, 65.0, 204.0]
  expect edges(:close(at(169, 0))) == [134.0, -4.0, 204.0, 65.0]
}

fn patch_of(take stones: List<Stone>) -> Patch { Patch { ring: ring.around(stones), stones } }

test "the smallest patch is the one with the fewest stones, and not the smallest ring" {
  square = patch_of([1010, 1011, 1012, 1110, 1111, 1112, 1210, 1211, 1212])
  slant = patch_of([5050, 5151, 5252, 5353, 5454, 5555, 5656])
  expect slant.ring.radius > square.ring.radius
  expect Frame.on_smallest([square, slant, square]) == :close(at(107, 107))
  expect Frame.on_smallest([]) == :whole
}

test "a close view hides what's past any of its edges" {
  frame = Frame.close(at(100, 100))
  for (x, y) in [(65.0, 100.0), (135.0, 100.0), (100.0, 65.0), (100.0, 135.0)] {
    expect frame.hides(Vector { x, y })
  }

  expect not frame.hides(Vector { x: 66.0, y: 66.0 })
  expect not frame.hides(Vector { x: 134.0, y: 134.0 })
  expect not Frame.whole.hides(Vector { x: 230.0, y: -30.0 })
}
