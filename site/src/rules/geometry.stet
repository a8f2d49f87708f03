// Points and buildings. Everything here is in whole numbers, so no rounding can let light leak.
import json { Json }

part geometry_proof

// A district is a square this many meters across. x runs east, and y runs south.
pub const side = 200

pub type Coordinate = Int where 0 <= it <= side

pub data Point { x: Coordinate, y: Coordinate }
pub Point is Json

pub fn Point.squared_distance(self, other: Point) -> Int {
  (@x - other.x) * (@x - other.x) + (@y - other.y) * (@y - other.y)
}

// Walls run clockwise round their building.
pub data Wall { start: Point, end: Point }

// This is negative on the street's side of the wall, and grows in step with the distance behind it.
pub fn Wall.depth_of(self, point: Point) -> Int {
  (@end.x - @start.x) * (point.y - @start.y) - (@end.y - @start.y) * (point.x - @start.x)
}

// A building is convex, so it's exactly the ground that lies on or behind all of its walls. Other
// shapes are made by standing several side by side.
pub type Building { pub readonly walls: List<Wall> }
  claim @walls.size >= 3 and is_convex(@walls) and is_one_loop(@walls)

// Some corner has to be well behind each wall. Otherwise the corners could all be in a line or on
// one spot, and the ground that's on or behind every wall would have no end.
fn is_convex(walls: [Wall]) -> Bool {
  walls.all(wall => {
    walls.all(other => wall.depth_of(other.start) >= 0)
      and walls.any(other => wall.depth_of(other.start) > 0)
  })
}

// Whether just one wall ends at each corner, and just one starts there.
fn is_one_loop(walls: [Wall]) -> Bool {
  walls.all(wall => {
    walls.count(other => other.end == wall.start) == 1
      and walls.count(other => other.start == wall.end) == 1
  })
}

// Returns none unless the corners go once clockwise round a convex shape that has some area.
pub fn Building.of(corners: [Point]) -> Building? {
  claim if result is some(building) { building.corners() == corners }

  count = corners.size
  walls = List.filled_by(count, i => Wall { start: corners[i], end: corners[(i + 1) % count] })
  if count < 3 or not is_convex(walls) or not is_one_loop(walls) { return none }
  Building { walls }
}

pub fn Building.corners(self) -> List<Point> { @walls.map(wall => wall.start) }

pub fn Building.covers(self, point: Point) -> Bool {
  claim result == not is_missed(self, point, point) by { spot_is_missed(self, point) }

  // No ground counts as built on, and so as needing no light, beyond the building's corners.
  claim if result { is_among_corners(self, point) } by { covered_ground_is_bounded(self, point) }

  @walls.all(wall => wall.depth_of(point) >= 0)
}

// Whether the point is in the smallest box that holds all of the building's corners.
pub spec fn is_among_corners(building: Building, point: Point) -> Bool {
  building.walls.any(wall => wall.start.x <= point.x)
    and building.walls.any(wall => wall.start.x >= point.x)
    and building.walls.any(wall => wall.start.y <= point.y)
    and building.walls.any(wall => wall.start.y >= point.y)
}

// Whether the straight line between two points touches the building anywhere. A line that only
// grazes a corner counts, so no light slips between two buildings that share a wall.
pub fn Building.blocks(self, from: Point, to: Point) -> Bool {
  claim result == not is_missed(self, from, to)

  for at, entry in @walls {
    invariant every wall in @walls[..at] { lets_line_in(self, wall, from, to) }

    if entry.depth_of(from) >= 0 { continue }
    if entry.depth_of(to) < 0 { return false }

    for exit in @walls {
      if leaves_before_entering(entry, exit, from, to) {
        proof walls_keep_line_out(self, entry, exit, from, to)
        return false
      }
    }
  }

  proof line_gets_in(self, from, to)
  true
}

// Whether the line has come out from behind `exit` before it gets behind `entry`.
fn leaves_before_entering(entry: Wall, exit: Wall, from: Point, to: Point) -> Bool {
  exit.depth_of(to) < 0
    and entry.depth_of(from) * exit.depth_of(to) > exit.depth_of(from) * entry.depth_of(to)
}

// What it means for a line to miss a building: however finely the line is divided into steps, the
// point that's reached after any number of them is outside one of the walls.
pub spec fn is_missed(building: Building, from: Point, to: Point) -> Bool {
  every steps: Int {
    every taken: Int {
      if steps > 0 and 0 <= taken <= steps {
        any wall in building.walls { is_outside(wall, from, to, taken, steps) }
      }
    }
  }
}

// The point's coordinates are fractions, so everything is multiplied by `steps`.
spec fn is_outside(wall: Wall, from: Point, to: Point, taken: Int, steps: Int) -> Bool {
  east = (from.x - wall.start.x) * steps + (to.x - from.x) * taken
  south = (from.y - wall.start.y) * steps + (to.y - from.y) * taken
  (wall.end.x - wall.start.x) * south < (wall.end.y - wall.start.y) * east
}
