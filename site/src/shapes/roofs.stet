// Dresses a building up as a huddle of houses. The roofs cover exactly the building's ground.
import random { Rng }
import ../rules/geometry { Building }
import ./polygon { Edge, Polygon }
import ./vector { Vector }

const largest_house_area = 250.0
const moon = Vector { x: -0.6, y: -0.8 }

// `moonlight` runs from -1, for a slope that faces away from the moon, to 1.
pub data Slope { outline: Polygon, moonlight: F64 }

// `tint` runs from 0 to 1, and only tells one house from the next.
pub data Roof { outline: Polygon, slopes: List<Slope>, skylights: List<Edge>, tint: F64 }

pub fn of(building: Building) -> List<Roof> {
  outline = Polygon.of(building)
  var rng = random.new(building.corners().sum(corner => corner.x * 211 + corner.y))
  is_round = outline.corners.size >= 8
  lots = if is_round { [outline].list() } else { divide(outline, edit rng) }

  var roofs = List<Roof>()
  for lot in lots { roofs.push(hipped_roof(lot, edit rng)) }
  roofs
}

fn divide(land: Polygon, edit rng: Rng) -> List<Polygon> {
  if land.area() < largest_house_area * (0.6 + rng.float()) { return [land] }
  front = land.longest_edge()
  point = front.start + (front.end - front.start) * (0.38 + 0.24 * rng.float())
  [first, second] = land.cut(point, front.direction())
  divide(first, edit rng) + divide(second, edit rng)
}

// Every wall's slope rises to a ridge, which shrinks to a point unless the house has four walls.
fn hipped_roof(lot: Polygon, edit rng: Rng) -> Roof {
  front = lot.longest_edge()
  (middle, along) = (lot.middle(), front.direction())
  depth = lot.area() / front.length()
  reach = if lot.corners.size == 4 { max(front.length() - depth, 0.0) * 0.35 } else { 0.0 }

  var slopes = List<Slope>(), skylights = List<Edge>()
  for eave in lot.edges() {
    if eave.length() < 0.01 { continue }
    ridge = [eave.end, eave.start].map(corner => {
      middle + along * (corner - middle).dot(along).clamp(-reach, reach)
    })

    outline = Polygon { corners: [eave.start, eave.end] + ridge }
    slopes.push(Slope { outline, moonlight: moon.cross(eave.direction()) })
    if outline.area() > 22.0 and rng.chance(0.4) {
      step = eave.direction() * 0.9
      skylights.push(Edge { start: outline.middle() - step, end: outline.middle() + step })
    }
  }

  Roof { outline: lot, slopes, skylights, tint: rng.float() }
}
