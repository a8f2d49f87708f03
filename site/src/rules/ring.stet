// The circle that points out a dark patch.
import ./geometry { Point }
import ./paving { Stone, middle_of }

const smallest_radius = 7
const largest_radius = 28

// This is for the ring at the heart of a sprawling patch.
const heart_radius = 10

// A stone that's this many steps inside its patch has room for that ring round it.
const deep_enough = 8

// A ring stands this far clear of the stones that it encloses.
const margin = 3

pub type Radius = Int where smallest_radius <= it <= largest_radius

pub data Ring { middle: Point, radius: Radius }

pub fn Ring.encloses(self, stone: Stone) -> Bool {
  @middle.squared_distance(middle_of(stone)) <= (@radius - margin) * (@radius - margin)
}

fn Ring.encloses_all(self, stones: [Stone]) -> Bool { stones.all(stone => @encloses(stone)) }

pub spec fn Ring.points_out(self, stones: [Stone]) -> Bool {
  stones.any(stone => @encloses(stone))
    and if is_sliver(stones) {
      every stone in stones { @encloses(stone) }
    }
}

// A sliver is circled whole. A circle round a sprawling patch would point at nothing in particular,
// so that gets a small ring at its heart.
pub fn around(stones: [Stone]) -> Ring {
  require not stones.is_empty()
  claim result.points_out(stones)

  middle = middle_of_bounds(stones)
  var ring = Ring { middle, radius: largest_radius }
  prove every stone in stones { not is_sliver(stones) or ring.encloses(stone) } by {
    squares_are_bounded(middle.x - middle_of(stone).x, middle.y - middle_of(stone).y)
  }

  if not ring.encloses_all(stones) {
    return Ring { middle: middle_of(heart_of(stones)), radius: heart_radius }
  }

  while ring.radius > smallest_radius {
    invariant ring.encloses_all(stones)

    tighter = Ring { middle, radius: ring.radius - 1 }
    if not tighter.encloses_all(stones) { break }
    ring = tighter
  }

  ring
}

// Whether the stones would all fit in a square of 34 meters.
spec fn is_sliver(stones: [Stone]) -> Bool {
  every a in stones {
    every b in stones {
      middle_of(a).x - middle_of(b).x <= 34 and middle_of(a).y - middle_of(b).y <= 34
    }
  }
}

fn middle_of_bounds(stones: [Stone]) -> Point {
  claim if is_sliver(stones) {
    every stone in stones {
      (middle_of(stone).x - result.x).abs() <= 17 and (middle_of(stone).y - result.y).abs() <= 17
    }
  }

  Point {
    x: halfway(stones.map(stone => middle_of(stone).x)),
    y: halfway(stones.map(stone => middle_of(stone).y)),
  }
}

fn halfway(values: [geometry.Coordinate]) -> geometry.Coordinate {
  (some(least), some(most)) = (values.min(), values.max()) else panic("a patch is never empty")
  (least + most) / 2
}

// Of the stones that are well inside the patch, the one that's nearest to its center of mass.
// A tie goes to the lowest number, so the order of the stones doesn't matter.
fn heart_of(stones: [Stone]) -> Stone {
  claim stones.has(result)

  center = Point {
    x: stones.sum(stone => Int(middle_of(stone).x)) / stones.size,
    y: stones.sum(stone => Int(middle_of(stone).y)) / stones.size,
  }

  depths = paving.depths(stones)
  stones.min_by(
    stone => (-min(depths[stone], deep_enough), center.squared_distance(middle_of(stone)), stone)
  ) else panic("a patch is never empty")
}

proof fn squares_are_bounded(east: Int, south: Int) {
  claim if east.abs() <= 17 and south.abs() <= 17 { east * east + south * south <= 2 * 17 * 17 }
}
