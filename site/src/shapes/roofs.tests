import ../rules/geometry { Point }
import ../rules/samples { block }

type Span = Int where 4 <= it <= 150

test "the roofs cover the building and nothing else" (width: Span, depth: Span) {
  roofs = of(block(10, 20, 10 + width, 20 + depth))
  slopes = roofs.flat_map(roof => roof.slopes)
  expect slopes.sum(slope => slope.outline.area()).is_near(F64(width * depth), 0.01)
  for corner in slopes.flat_map(slope => slope.outline.corners) {
    expect 9.99 < corner.x < F64(10 + width) + 0.01 and 19.99 < corner.y < F64(20 + depth) + 0.01
  }
}

// A saved suburb can have a building of any shape, however thin.
test "any building has roofs that cover as much ground as it does" (corners: [Point; 4]) {
  for some_corners in [corners[..3].list(), corners[..].list()] {
    building = Building.of(some_corners) else Building.of(some_corners.reversed()) else continue
    expect of(building).sum(roof => roof.outline.area()).is_near(Polygon.of(building).area(), 0.01)
  }
}
