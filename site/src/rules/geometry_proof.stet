// The proofs of geometry's claims.
part of geometry

// Why two walls are enough to show that a whole line misses a building.
proof fn walls_keep_line_out(building: Building, entry: Wall, exit: Wall, from: Point, to: Point) {
  require building.walls.has(entry) and building.walls.has(exit)
  require entry.depth_of(from) < 0 and leaves_before_entering(entry, exit, from, to)
  claim is_missed(building, from, to)

  prove every steps: Int {
    every taken: Int {
      if steps > 0 and 0 <= taken <= steps {
        is_outside(entry, from, to, taken, steps) or is_outside(exit, from, to, taken, steps)
      }
    }
  } by {
    step_is_outside(entry, exit, from, to, taken, steps)
  }
}

proof fn step_is_outside(entry: Wall, exit: Wall, from: Point, to: Point, taken: Int, steps: Int) {
  require entry.depth_of(from) < 0 and leaves_before_entering(entry, exit, from, to)
  claim if steps > 0 and 0 <= taken <= steps {
    is_outside(entry, from, to, taken, steps) or is_outside(exit, from, to, taken, steps)
  }

  // At each step, a wall's depth is a mix of its depths at the two ends of the line.
  depth_changes_evenly(entry, from, to, taken, steps)
  depth_changes_evenly(exit, from, to, taken, steps)  // The same goes for the other wall.
  if steps > 0 and 0 <= taken <= steps {
    (a, b) = (entry.depth_of(from), entry.depth_of(to))
    (c, d) = (exit.depth_of(from), exit.depth_of(to))
    one_mix_is_negative(a, b, c, d, steps - taken, taken)
  }
}

proof fn depth_changes_evenly(wall: Wall, from: Point, to: Point, taken: Int, steps: Int) {
  claim is_outside(wall, from, to, taken, steps)
    == (wall.depth_of(from) * (steps - taken) + wall.depth_of(to) * taken < 0)
}

proof fn one_mix_is_negative(a: Int, b: Int, c: Int, d: Int, left: Int, taken: Int) {
  require a < 0 and d < 0 and a * d > c * b
  require left >= 0 and taken >= 0 and left + taken > 0
  claim a * left + b * taken < 0 or c * left + d * taken < 0

  // If neither were negative, multiplying the two together would contradict `a * d > c * b`.
  if left > 0 and taken > 0 and a * left + b * taken >= 0 and c * left + d * taken >= 0 {
    prove (b * taken) * (c * left) >= (-a * left) * (-d * taken)
    prove (a * d - c * b) * (left * taken) > 0
  }
}

// Why a line touches the building if no two walls keep it out: it's behind all of them at the
// moment when it gets behind the last.
proof fn line_gets_in(building: Building, from: Point, to: Point) {
  require every wall in building.walls { lets_line_in(building, wall, from, to) }
  claim not is_missed(building, from, to)

  match last_entered(building.walls, from, to) {
    some(entry) => {
      prove lets_line_in(building, entry, from, to)
      (taken, steps) = (-entry.depth_of(from), entry.depth_of(to) - entry.depth_of(from))
      prove every wall in building.walls { not is_outside(wall, from, to, taken, steps) } by {
        mix_is_not_negative(
          entry.depth_of(from),
          entry.depth_of(to),
          wall.depth_of(from),
          wall.depth_of(to),
        )
      }

      // That moment is the step at which the line touches the building.
      step_touches(building, from, to, taken, steps)
    }
    none => step_touches(building, from, to, 0, 1)
  }
}

spec fn lets_line_in(building: Building, entry: Wall, from: Point, to: Point) -> Bool {
  if entry.depth_of(from) < 0 {
    entry.depth_of(to) >= 0
      and every exit in building.walls { not leaves_before_entering(entry, exit, from, to) }
  }
}

proof fn step_touches(building: Building, from: Point, to: Point, taken: Int, steps: Int) {
  require 0 <= taken <= steps and 0 < steps <= Int.max_value()
  require every wall in building.walls { not is_outside(wall, from, to, taken, steps) }
  claim not is_missed(building, from, to)
}

proof fn mix_is_not_negative(a: Int, b: Int, c: Int, d: Int) {
  require a < 0 and b >= 0 and if c < 0 or d < 0 { a * d <= c * b }
  claim c * b + d * -a >= 0
}

spec fn is_entered(wall: Wall, from: Point, to: Point) -> Bool {
  wall.depth_of(from) < 0 and wall.depth_of(to) >= 0
}

// For two walls that the line gets behind, whether it does so no later for the first.
spec fn is_no_later(first: Wall, second: Wall, from: Point, to: Point) -> Bool {
  second.depth_of(from) * first.depth_of(to) <= first.depth_of(from) * second.depth_of(to)
}

spec fn last_entered(walls: [Wall], from: Point, to: Point) -> Wall? {
  claim if result is some(last) { walls.has(last) and is_entered(last, from, to) }
  claim every wall in walls {
    if is_entered(wall, from, to) { result is some(last) and is_no_later(wall, last, from, to) }
  }

  newest = walls.last() else return none
  earlier = last_entered(walls[..walls.size - 1], from, to)
  if not is_entered(newest, from, to) { return earlier }
  best = earlier else return newest
  if is_no_later(newest, best, from, to) { return best }
  prove every wall in walls {
    if is_entered(wall, from, to) and is_no_later(wall, best, from, to) {
      is_no_later(wall, newest, from, to)
    }
  } by {
    shares_are_ordered(
      wall.depth_of(from),
      wall.depth_of(to),
      best.depth_of(from),
      best.depth_of(to),
      newest.depth_of(from),
      newest.depth_of(to),
    )
  }

  newest
}

proof fn shares_are_ordered(a: Int, b: Int, c: Int, d: Int, e: Int, f: Int) {
  require a < 0 and c < 0 and e < 0 and c * b <= a * d and e * d <= c * f
  claim e * b <= a * f
}

// A line that goes nowhere misses a building just when its one spot is outside a wall.
proof fn spot_is_missed(building: Building, point: Point) {
  claim is_missed(building, point, point) == building.walls.any(wall => wall.depth_of(point) < 0)

  match building.walls.first_where(wall => wall.depth_of(point) < 0) {
    some(wall) => prove every steps: Int {
      every taken: Int {
        if steps > 0 { is_outside(wall, point, point, taken, steps) }
      }
    } by {
      depth_changes_evenly(wall, point, point, taken, steps)
    }
    none => step_touches(building, point, point, 0, 1)
  }
}

// Why a building ends at its corners. Looking in any of the four directions, there's a farthest
// corner, and the two walls that meet there shut out all that's beyond it.
proof fn covered_ground_is_bounded(building: Building, point: Point) {
  claim if building.walls.all(wall => wall.depth_of(point) >= 0) {
    is_among_corners(building, point)
  }

  if building.walls.all(wall => wall.depth_of(point) >= 0) {
    some_corner_is_as_far(building, point, :east)
    some_corner_is_as_far(building, point, :south)
    some_corner_is_as_far(building, point, :west)
    some_corner_is_as_far(building, point, :north)
  }
}

type Heading = east | south | west | north

spec fn ahead(heading: Heading, point: Point) -> Int {
  match heading {
    :east => point.x
    :south => point.y
    :west => -point.x
    :north => -point.y
  }
}

spec fn aside(heading: Heading, point: Point) -> Int {
  match heading {
    :east => point.y
    :south => -point.x
    :west => -point.y
    :north => point.x
  }
}

// No two points have the same rank, and one that's farther ahead has a higher one.
spec fn rank(heading: Heading, point: Point) -> Int {
  ahead(heading, point) * 1000 + aside(heading, point)
}

proof fn some_corner_is_as_far(building: Building, point: Point, heading: Heading) {
  require building.walls.all(wall => wall.depth_of(point) >= 0)
  claim building.walls.any(wall => ahead(heading, wall.start) >= ahead(heading, point))

  walls = building.walls
  if walls.max_by(wall => rank(heading, wall.start)) is some(leaving) {
    prove walls.any(wall => wall.end == leaving.start)
    prove walls.any(wall => wall.start == leaving.end)
    if walls.first_where(wall => wall.end == leaving.start) is some(arriving)
        and walls.first_where(wall => leaving.depth_of(wall.start) > 0) is some(far) {
      prove arriving.depth_of(far.start) >= 0
      prove arriving.start != arriving.end
      corner_shuts_out(arriving, leaving, far.start, point, heading)
    }
  }
}

// `inner` is a corner that's well behind `leaving`, which shows that the two walls aren't in line.
proof fn corner_shuts_out(
  arriving: Wall,
  leaving: Wall,
  inner: Point,
  point: Point,
  heading: Heading,
) {
  require arriving.end == leaving.start and leaving.depth_of(arriving.start) >= 0
  require rank(heading, arriving.start) < rank(heading, leaving.start)
  require rank(heading, leaving.end) <= rank(heading, leaving.start)
  require arriving.depth_of(inner) >= 0 and leaving.depth_of(inner) > 0
  require arriving.depth_of(point) >= 0 and leaving.depth_of(point) >= 0
  claim ahead(heading, point) <= ahead(heading, leaving.start)

  (a, b) =
    (offset(heading, leaving.start, arriving.start), offset(heading, leaving.start, leaving.end))
  (i, p) = (offset(heading, leaving.start, inner), offset(heading, leaving.start, point))

  // A wall's depths are the same however the district is turned.
  prove leaving.depth_of(arriving.start) == cross(b, a)
  prove leaving.depth_of(inner) == cross(b, i)
  prove leaving.depth_of(point) == cross(b, p)
  prove arriving.depth_of(inner) == cross(i, a)
  between_points_back(a, b, i, p)
}

spec data Offset { ahead: Int, aside: Int }

spec fn offset(heading: Heading, from: Point, to: Point) -> Offset {
  Offset {
    ahead: ahead(heading, to) - ahead(heading, from),
    aside: aside(heading, to) - aside(heading, from),
  }
}

spec fn cross(a: Offset, b: Offset) -> Int { a.ahead * b.aside - a.aside * b.ahead }

// What lies between two offsets is a mix of them. So if neither points ahead, nor does it.
proof fn between_points_back(a: Offset, b: Offset, inner: Offset, point: Offset) {
  require a.ahead < 0 or (a.ahead == 0 and a.aside < 0)
  require b.ahead < 0 or (b.ahead == 0 and b.aside <= 0)
  require cross(b, a) >= 0
  require cross(inner, a) >= 0 and cross(b, inner) > 0
  require cross(point, a) >= 0 and cross(b, point) >= 0
  claim point.ahead <= 0

  prove cross(b, a) * inner.ahead == cross(b, inner) * a.ahead + cross(inner, a) * b.ahead
  prove cross(b, a) > 0
  prove cross(b, a) * point.ahead == cross(b, point) * a.ahead + cross(point, a) * b.ahead
}
