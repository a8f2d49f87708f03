// Convex shapes whose corners go clockwise, and ways to cut them up.
import ../rules/geometry { Building }
import ./vector { Vector }

pub data Edge { start: Vector, end: Vector }

pub fn Edge.length(self) -> F64 { (@end - @start).length() }
pub fn Edge.direction(self) -> Vector { (@end - @start) / @length() }

// This has one sign on each side of the edge's line, and grows in step with the distance from it.
pub fn Edge.offset_of(self, spot: Vector) -> F64 {
  (@end.x - @start.x) * (spot.y - @start.y) - (@end.y - @start.y) * (spot.x - @start.x)
}

pub data Polygon { corners: List<Vector> }

pub fn Polygon.of(building: Building) -> Polygon {
  Polygon { corners: building.corners().map(Vector.of) }
}

pub fn Polygon.box(width: F64, height: F64) -> Polygon {
  corners = [(0.0, 0.0), (width, 0.0), (width, height), (0.0, height)]
  Polygon { corners: corners.map(((x, y)) => Vector { x, y }) }
}

pub fn Polygon.whole_district() -> Polygon { Polygon.box(F64(geometry.side), F64(geometry.side)) }

pub fn Polygon.edges(self) -> List<Edge> {
  count = @corners.size
  List.filled_by(count, i => Edge { start: @corners[i], end: @corners[(i + 1) % count] })
}

pub fn Polygon.longest_edge(self) -> Edge {
  @edges().max_by(edge => edge.length()) else panic("a polygon has edges")
}

pub fn Polygon.area(self) -> F64 { @edges().sum(edge => edge.start.cross(edge.end)) / 2.0 }

// The average of the corners, which is always inside.
pub fn Polygon.middle(self) -> Vector {
  var total = Vector {}
  for corner in @corners { total += corner }
  total / F64(@corners.size)
}

// The part that lies ahead of `point`, looking along `direction`. It has no corners if none does.
pub fn Polygon.part_beyond(self, point: Vector, direction: Vector) -> Polygon {
  var corners = List<Vector>()
  for edge in @edges() {
    (start, end) = ((edge.start - point).dot(direction), (edge.end - point).dot(direction))
    if start >= 0.0 { corners.push(edge.start) }
    if start * end < 0.0 {
      corners.push(edge.start + (edge.end - edge.start) * (start / (start - end)))
    }
  }

  Polygon { corners }
}

// Cuts across `direction`, and leaves a gap of that width between the two parts.
pub fn Polygon.cut(self, point: Vector, direction: Vector, gap: F64 = 0.0) -> [Polygon; 2] {
  step = direction * (gap / 2.0)
  [@part_beyond(point + step, direction), @part_beyond(point - step, -direction)]
}
