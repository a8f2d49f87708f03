// Where things lie on the map of the city, in meters from its northwest corner.
import random { Rng }
import ../city/grid { columns }
import ./polygon { Polygon }
import ./vector { Vector }

const border = 150.0
const pitch = 246.0

// The river runs below this many rows of districts.
const rows_above_river = 2
const room_for_river = 56.0

pub const width = 2.0 * border + pitch * F64(columns - 1)

pub fn height(district_count: Size) -> F64 { row_y(district_count.ceil_div(columns) - 1) + border }

fn row_y(row: Int) -> F64 {
  border + pitch * F64(row) + (if row >= rows_above_river { room_for_river } else { 0.0 })
}

// Each district is a little out of line, and a few degrees askew, as in a city that just grew.
pub fn middle_of(number: Size) -> Vector {
  in_line = Vector { x: border + pitch * F64(number % columns), y: row_y(number / columns) }
  in_line + Vector.along(F64(number) * 137.0) * 5.0
}

pub fn tilt_of(number: Size) -> F64 { 3.5 * (F64(number) * 2.1 - 0.9).sin() }

pub fn river_at(x: F64) -> Vector {
  Vector {
    x,
    y: row_y(rows_above_river) - (pitch + room_for_river) / 2.0 + 13.0 * (x / 95.0).sin(),
  }
}

// The blocks of houses that fill in the map between the districts.
pub fn blocks(district_count: Size) -> List<Polygon> {
  var rng = random.new(7)
  divide(Polygon.box(width, height(district_count)), edit rng)
}

fn divide(land: Polygon, edit rng: Rng) -> List<Polygon> {
  if land.area() < 190.0 {
    return if land.area() < 30.0 { [] } else { [land] }
  }

  direction = Vector.along(land.longest_edge().direction().degrees() + 24.0 * (rng.float() - 0.5))
  alley = if land.area() > 3000.0 { 4.0 } else { 1.4 }
  [first, second] = land.cut(land.middle(), direction, gap: alley)
  divide(first, edit rng) + divide(second, edit rng)
}
