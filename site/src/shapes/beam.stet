// The ground that a lamp lights, for drawing and pointing. The rules judge light stone by stone,
// and beam.tests checks that the two agree.
import ../rules/geometry { Building }
import ../rules/wedge { Wedge }
import ./polygon { Edge, Polygon }
import ./vector { Vector }

// A ray goes this many degrees to each side of a corner, so that one stops there and one goes past.
const hair = 0.0001

// `rim` is the far end of the light, from its left edge to its right.
pub data Beam { tip: Vector, rim: List<Vector>, lit_walls: List<Edge> }

data Hit { spot: Vector, wall: Size }

pub fn cast(buildings: [Building], wedge: Wedge) -> Beam {
  tip = Vector.of(wedge.tip)
  house_walls = buildings.flat_map(building => Polygon.of(building).edges())
  walls = house_walls + Polygon.whole_district().edges()
  hits = ray_bearings(wedge, walls).filter_map(degrees => first_hit(tip, degrees, walls))

  var lit_walls = List<Edge>()
  for i in 1..hits.size {
    if hits[i].wall == hits[i - 1].wall and hits[i].wall < house_walls.size {
      lit_walls.push(Edge { start: hits[i - 1].spot, end: hits[i].spot })
    }
  }

  Beam { tip, rim: hits.map(hit => hit.spot), lit_walls }
}

// Whether a lamp's light falls on this very spot. Nothing is rounded here, since the last of the
// dark is often a sliver right beside a beam or a wall.
pub fn reaches(buildings: [Building], wedge: Wedge, spot: Vector) -> Bool {
  ray = Edge { start: Vector.of(wedge.tip), end: spot }
  spot.is_in_district()
    and is_facing(wedge, spot)
    and not buildings.any(building => Polygon.of(building).edges().any(wall => stops(wall, ray)))
}

pub fn is_facing(wedge: Wedge, spot: Vector) -> Bool {
  degrees = (spot - Vector.of(wedge.tip)).degrees()
  (degrees - F64(wedge.left_edge())).floor_mod(360.0) <= F64(wedge.spread)
}

// A wall's ends count, so that no ray slips in at a corner.
fn stops(wall: Edge, ray: Edge) -> Bool {
  wall.offset_of(ray.start) * wall.offset_of(ray.end) < 0.0
    and ray.offset_of(wall.start) * ray.offset_of(wall.end) <= 0.0
}

// The rim only bends at a corner, or where the walls of overlapping buildings cross. So those are
// the only rays that are needed, besides the edges.
fn ray_bearings(wedge: Wedge, walls: [Edge]) -> List<F64> {
  (left, spread) = (F64(wedge.left_edge()), F64(wedge.spread))

  // Even the edges are a hair inside the wedge, so that neither meets a corner exactly.
  var turns: List<F64> = [hair, spread - hair]
  for bend in walls.map(wall => wall.start) + crossings(walls) {
    turn = ((bend - Vector.of(wedge.tip)).degrees() - left).floor_mod(360.0)
    turns.extend([turn - hair, turn + hair].filter(near => 0.0 < near < spread))
  }

  turns.sorted().map(turn => left + turn)
}

fn crossings(walls: [Edge]) -> List<Vector> {
  var found = List<Vector>()
  for index, wall in walls {
    for other in walls[..index] {
      (start, end) = (other.offset_of(wall.start), other.offset_of(wall.end))
      if start * end < 0.0 and wall.offset_of(other.start) * wall.offset_of(other.end) < 0.0 {
        found.push(wall.start + (wall.end - wall.start) * (start / (start - end)))
      }
    }
  }

  found
}

fn first_hit(tip: Vector, degrees: F64, walls: [Edge]) -> Hit? {
  ray = Vector.along(degrees)
  var nearest = F64.infinity(), hit: Hit? = none
  for index, wall in walls {
    (run, offset) = (wall.end - wall.start, wall.start - tip)
    distance = offset.cross(run) / ray.cross(run)
    share_of_wall = offset.cross(ray) / ray.cross(run)
    if 0.0 < distance < nearest and 0.0 <= share_of_wall <= 1.0 {
      nearest = distance
      hit = Hit { spot: tip + ray * distance, wall: index }
    }
  }

  hit
}
