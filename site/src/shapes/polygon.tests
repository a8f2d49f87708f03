test "a cut leaves two parts and a gap, which add up to the whole" {
  parts = Polygon.whole_district().cut(Vector { x: 50.0 }, Vector { x: 1.0 }, gap: 20.0)
  expect parts.map(part => part.area().round()) == [140.0 * 200.0, 40.0 * 200.0]
}

test "a cut that misses leaves nothing on one side" {
  parts = Polygon.whole_district().cut(Vector { y: -5.0 }, Vector { y: 1.0 })
  expect parts.map(part => part.corners.size) == [4, 0]
}
