// Where poles could stand in a district, and what could be seen from each.
import random { Rng }
import ../rules/geometry { Point, side }
import ../rules/paving { middle_of, stone_count }
import ../rules/plan { Plan }
import ../rules/wedge { Bearing }
import ../shapes/polygon { Polygon }
import ../shapes/vector { Vector }

// Poles stand far enough apart for a finger to pick one, and far enough from walls to be drawn.
pub const pole_spacing = 24
const least_clearance = 4.5
const most_clearance = 7.0

// `bearings` has the bearing of each street stone, rounded down, or none if that stone is hidden.
pub data Site { point: Point, bearings: List<Bearing?> }

pub fn choose(plan: Plan, edit rng: Rng) -> List<Site> {
  streets = List.filled_by(stone_count, middle_of).filter(point => plan.is_street(point))
  spread_out(curbside(plan, streets, edit rng))
    .map(point => Site { point, bearings: streets.map(stone => bearing_to(plan, point, stone)) })
}

// The places along the curbs, in a random order that favors street corners, which see the most.
fn curbside(plan: Plan, streets: [Point], edit rng: Rng) -> List<Point> {
  outlines = plan.buildings.map(Polygon.of)
  corners = (outlines + [Polygon.whole_district()]).flat_map(outline => outline.corners)
  var ranked = List<(F64, Point)>()
  for point in streets {
    spot = Vector.of(point)
    if not (least_clearance <= clearance(outlines, spot) <= most_clearance) { continue }
    is_on_corner = corners.any(corner => (corner - spot).length() < 10.0)
    ranked.push((rng.float() * (if is_on_corner { 1.0 } else { 30.0 }), point))
  }

  ranked.sorted_by(pair => pair.0).map(pair => pair.1)
}

// Roughly how far a spot is from the nearest building, or from the edge of the district.
fn clearance(outlines: [Polygon], spot: Vector) -> F64 {
  var least = min(min(spot.x, spot.y), F64(side) - max(spot.x, spot.y))
  for outline in outlines {
    distances = outline.edges().map(edge => (spot - edge.start).cross(edge.direction()))
    least = min(least, distances.max() else least)
  }

  least
}

fn spread_out(points: [Point]) -> List<Point> {
  var kept = List<Point>()
  for point in points {
    is_apart = kept.all(other => other.squared_distance(point) >= pole_spacing * pole_spacing)
    if is_apart { kept.push(point) }
  }

  kept
}

fn bearing_to(plan: Plan, pole: Point, stone: Point) -> Bearing? {
  if not plan.is_clear(pole, stone) { return none }
  wedge.bearing((Vector.of(stone) - Vector.of(pole)).degrees().floor().to_int_clamped())
}
