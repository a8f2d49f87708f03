// A district is paved with square stones, and light is judged at the middle of each one.
import ./geometry { Point }

pub const stone_size = 2
const across = geometry.side / stone_size
pub const stone_count = across * across

// Stones are numbered row by row, from the northwest corner.
pub type Stone = Int where 0 <= it < stone_count

pub fn middle_of(stone: Stone) -> Point {
  Point { x: stone % across * stone_size + 1, y: stone / across * stone_size + 1 }
}

// The stones pave the whole district, so no part of it goes unjudged.
pub proof fn paves_everything(point: Point) { claim is_on(stone_under(point), point) }

spec fn is_on(stone: Stone, point: Point) -> Bool {
  (middle_of(stone).x - point.x).abs() <= 1 and (middle_of(stone).y - point.y).abs() <= 1
}

spec fn stone_under(point: Point) -> Stone {
  min(point.y / stone_size, across - 1) * across + min(point.x / stone_size, across - 1)
}

// Whether two different stones meet, at a side or at a corner.
pub spec fn touch(first: Stone, second: Stone) -> Bool {
  (a, b) = (middle_of(first), middle_of(second))
  first != second and (a.x - b.x).abs() <= stone_size and (a.y - b.y).abs() <= stone_size
}

pub fn neighbors(stone: Stone) -> List<Stone> {
  claim every other: Stone { result.has(other) == touch(stone, other) }

  (has_west, has_east) = (stone % across > 0, stone % across < across - 1)
  var found = List<Stone>()
  if stone >= across {
    if has_west { found.push(stone - across - 1) }
    found.push(stone - across)
    if has_east { found.push(stone - across + 1) }
  }

  if has_west { found.push(stone - 1) }
  if has_east { found.push(stone + 1) }
  if stone < stone_count - across {
    if has_west { found.push(stone + across - 1) }
    found.push(stone + across)
    if has_east { found.push(stone + across + 1) }
  }

  found
}

// For each stone, how many steps along rows and columns it takes to get off the given stones.
pub fn depths(stones: [Stone]) -> List<Int> {
  var steps = List.filled(stone_count, 0)
  for stone in stones { steps[stone] = across }
  for stone in 0..stone_count {
    west = if stone % across > 0 { steps[stone - 1] } else { 0 }
    north = if stone >= across { steps[stone - across] } else { 0 }
    steps[stone] = min(steps[stone], min(west, north) + 1)
  }

  for stone in reverse 0..stone_count {
    east = if stone % across < across - 1 { steps[stone + 1] } else { 0 }
    south = if stone < stone_count - across { steps[stone + across] } else { 0 }
    steps[stone] = min(steps[stone], min(east, south) + 1)
  }

  steps
}
