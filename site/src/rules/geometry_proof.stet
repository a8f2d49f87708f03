// Why two walls are enough to show that a whole line misses a building.
part of geometry

proof fn walls_keep_line_out(building: Building, entry: Wall, exit: Wall, from: Point, to: Point) {
  require building.walls.has(entry) and building.walls.has(exit)
  require entry.depth_of(from) < 0 and leaves_before_entering(entry, exit, from, to)
  claim is_missed(building, from, to)

  prove every steps: Int {
    every taken: Int {
      if steps > 0 and 0 <= taken <= steps {
        is_outside(entry, from, to, taken, steps) or is_outside(exit, from, to, taken, steps)
      }
    }
  } by {
    step_is_outside(entry, exit, from, to, taken, steps)
  }
}

proof fn step_is_outside(entry: Wall, exit: Wall, from: Point, to: Point, taken: Int, steps: Int) {
  require entry.depth_of(from) < 0 and leaves_before_entering(entry, exit, from, to)
  claim if steps > 0 and 0 <= taken <= steps {
    is_outside(entry, from, to, taken, steps) or is_outside(exit, from, to, taken, steps)
  }

  // At each step, a wall's depth is a mix of its depths at the two ends of the line.
  depth_changes_evenly(entry, from, to, taken, steps)
  depth_changes_evenly(exit, from, to, taken, steps)
  if steps > 0 and 0 <= taken <= steps {
    (a, b) = (entry.depth_of(from), entry.depth_of(to))
    (c, d) = (exit.depth_of(from), exit.depth_of(to))
    one_mix_is_negative(a, b, c, d, steps - taken, taken)
  }
}

proof fn depth_changes_evenly(wall: Wall, from: Point, to: Point, taken: Int, steps: Int) {
  claim is_outside(wall, from, to, taken, steps)
    == (wall.depth_of(from) * (steps - taken) + wall.depth_of(to) * taken < 0)
}

proof fn one_mix_is_negative(a: Int, b: Int, c: Int, d: Int, left: Int, taken: Int) {
  require a < 0 and d < 0 and a * d > c * b
  require left >= 0 and taken >= 0 and left + taken > 0
  claim a * left + b * taken < 0 or c * left + d * taken < 0

  // If neither were negative, multiplying the two together would contradict `a * d > c * b`.
  if left > 0 and taken > 0 and a * left + b * taken >= 0 and c * left + d * taken >= 0 {
    prove (b * taken) * (c * left) >= (-a * left) * (-d * taken)
    prove (a * d - c * b) * (left * taken) > 0
  }
}
