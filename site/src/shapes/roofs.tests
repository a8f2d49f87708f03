import ../rules/samples { block }

type Span = Int where 4 <= it <= 150

test "the roofs cover the building and nothing else" (width: Span, depth: Span) {
  roofs = of(block(10, 20, 10 + width, 20 + depth))
  slopes = roofs.flat_map(roof => roof.slopes)
  expect slopes.sum(slope => slope.outline.area()).is_near(F64(width * depth), 0.01)
  for corner in slopes.flat_map(slope => slope.outline.corners) {
    expect 9.99 < corner.x < F64(10 + width) + 0.01 and 19.99 < corner.y < F64(20 + depth) + 0.01
  }
}
