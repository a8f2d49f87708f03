const middle = Point { x: 100, y: 100 }

test "a wedge that's aimed east holds its edges, and nothing beside or behind it" {
  east = Wedge { tip: middle, aim: 90, spread: 90 }
  expect east.contains(Point { x: 200, y: 100 })
  expect east.contains(Point { x: 150, y: 50 }) and east.contains(Point { x: 150, y: 150 })
  expect not east.contains(Point { x: 150, y: 49 }) and not east.contains(Point { x: 150, y: 151 })
  expect not east.contains(Point { x: 99, y: 100 })
}

test "a wedge holds the points that are within half its spread of its aim" (
  aim: Bearing,
  spread: Spread,
  point: Point,
) {
  if point == middle { return }
  degrees = F64(point.x - 100).atan2(F64(100 - point.y)).to_degrees()
  off_aim = ((degrees - F64(aim) + 180.0).floor_mod(360.0) - 180.0).abs()
  margin = F64(spread) / 2.0 - off_aim

  // The arrows are rounded, which moves an edge by under a thousandth of a degree.
  if margin.abs() < 0.001 { return }
  expect Wedge { tip: middle, aim, spread }.contains(point) == (margin > 0.0)
}

test "wedges that meet edge to edge leave no crack" (first: Bearing, point: Point) {
  aims = [0, 60, 120, 180, 240, 300].map(turn => bearing(first + turn))
  expect aims.any(aim => Wedge { tip: middle, aim, spread: 60 }.contains(point))
}

expect turn_between(350, 10) == 20
expect turn_between(10, 350) == -20
