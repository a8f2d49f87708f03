fn at(x: Coordinate, y: Coordinate) -> Point { Point { x, y } }

fn diamond() -> Building {
  Building.of([at(10, 4), at(16, 10), at(10, 16), at(4, 10)]) else panic("a diamond is convex")
}

test "a building has to be convex, with its corners in clockwise order" {
  expect Building.of([at(0, 0), at(9, 0), at(0, 9)]) is not none
  expect Building.of([at(0, 0), at(0, 9), at(9, 0)]) is none
  expect Building.of([at(0, 0), at(9, 0), at(2, 2), at(0, 9)]) is none
  expect Building.of([at(0, 0), at(9, 0)]) is none
  expect Building.of([]) is none
}

test "corners that enclose no ground, or that go round twice, make no building" {
  expect Building.of([at(5, 5), at(5, 5), at(5, 5)]) is none
  expect Building.of([at(5, 5), at(9, 9), at(5, 5)]) is none
  expect Building.of([at(1, 1), at(5, 5), at(9, 9)]) is none
  expect Building.of([at(0, 0), at(9, 0), at(9, 0), at(0, 9)]) is none
  expect Building.of([at(0, 0), at(9, 0), at(0, 9), at(0, 0), at(9, 0), at(0, 9)]) is none
}

// Rounding a suburb's corners can leave one like this, and such suburbs may have been saved.
test "a corner may lie partway along a straight wall" {
  expect Building.of([at(0, 0), at(4, 0), at(9, 0), at(0, 9)]) is not none
}

test "a building covers its walls and what's inside them" {
  expect diamond().covers(at(10, 10)) and diamond().covers(at(13, 7))
  expect not diamond().covers(at(14, 7))
}

test "a line is blocked if it crosses or grazes a building, and not if it passes or stops short" {
  expect diamond().blocks(at(0, 10), at(20, 10))
  expect diamond().blocks(at(0, 4), at(20, 4))
  expect not diamond().blocks(at(0, 3), at(20, 4))
  expect not diamond().blocks(at(0, 10), at(3, 10))
}

type Near = Int where 0 <= it <= 20

// The diamond is all the points within six meters of its middle, walking east and south. That
// distance is least at an end of the line, or where the line crosses one of the diamond's axes.
fn touches_diamond(from: Point, to: Point) -> Bool {
  (x, y, east, south) = (from.x - 10, from.y - 10, to.x - from.x, to.y - from.y)
  steps = max(east.abs(), 1) * max(south.abs(), 1)
  for taken in 0..=steps {
    if (x * steps + east * taken).abs() + (y * steps + south * taken).abs() <= 6 * steps {
      return true
    }
  }

  false
}

test "a line is blocked exactly when a walk along it touches the building" (x: Near, y: Near) {
  building = diamond()
  for to_x in 0..=20 {
    for to_y in 0..=20 {
      (from, to) = (at(x, y), at(to_x, to_y))
      expect building.blocks(from, to) == touches_diamond(from, to)
    }
  }
}
