import ../rules/geometry { Point }
import ../rules/paving { middle_of, stone_count }
import ../rules/plan { Plan }
import ../rules/samples { at, block, rig_of }
import ../rules/wedge { Bearing, Spread }

// Whether a point is inside the outline, or none if it's too near an edge to say.
pub fn is_inside(beam: Beam, point: Vector) -> Bool? {
  var crossings = 0
  for edge in Polygon { corners: [beam.tip] + beam.rim }.edges() {
    along = (point - edge.start).dot(edge.direction()).clamp(0.0, edge.length())
    if (edge.start + edge.direction() * along - point).length() < 0.01 { return none }
    if (edge.start.y > point.y) != (edge.end.y > point.y) {
      share = (point.y - edge.start.y) / (edge.end.y - edge.start.y)
      if edge.start.x + (edge.end.x - edge.start.x) * share > point.x { crossings += 1 }
    }
  }

  crossings % 2 == 1
}

// Expects the drawn light of a lamp to cover just the stones that the rules call lit.
pub fn expect_drawn_truly(buildings: [Building], wedge: Wedge) {
  plan = Plan { buildings, poles: [wedge.tip], lamps: [wedge.spread] }
  rig = rig_of(plan, [(0, wedge.aim)])
  beam = cast(buildings, wedge)
  for stone in 0..stone_count {
    is_drawn = is_inside(beam, Vector.of(middle_of(stone))) else continue
    expect is_drawn == plan.is_lit(rig, middle_of(stone))
  }
}

type Inland = Int where 1 <= it <= 199

test "the drawn light is the light that the rules count" (
  x: Inland,
  y: Inland,
  aim: Bearing,
  spread: Spread,
) {
  triangle = Building.of([at(30, 120), at(70, 150), at(20, 170)]) else panic("it's convex")
  buildings = [block(80, 80, 120, 120), block(120, 90, 200, 110), block(0, 0, 40, 30), triangle]
  if buildings.any(building => building.covers(at(x, y))) { return }
  expect_drawn_truly(buildings, Wedge { tip: at(x, y), aim, spread })
}

type Triangles = List<(Point, Point, Point)> where it.size <= 5

// A saved suburb can have buildings that overlap, and a pole anywhere in the street.
test "the drawn light is true among any buildings" (
  triangles: Triangles,
  tip: Point,
  aim: Bearing,
  spread: Spread,
) {
  buildings = triangles
    .filter_map(((a, b, c)) => Building.of([a, b, c]) else Building.of([c, b, a]))
    .filter(building => not building.covers(tip))
  expect_drawn_truly(buildings, Wedge { tip, aim, spread })
}

test "light reaches right into the corner where two buildings overlap" {
  buildings = [block(20, 120, 180, 140), block(120, 20, 140, 180)]
  expect_drawn_truly(buildings, Wedge { tip: at(50, 70), aim: 135, spread: 90 })

  thin = [[at(3, 0), at(0, 6), at(0, 0)], [at(2, 5), at(0, 1), at(0, 0)]]
  splinters = thin.map(corners => Building.of(corners) else panic("it's convex"))
  expect_drawn_truly(splinters, Wedge { tip: at(0, 24), aim: 0, spread: 10 })
}

test "a lamp on the district's edge is drawn truly, whichever way it faces" {
  tip = each(at(0, 0), at(0, 100), at(200, 200), at(100, 200))
  expect_drawn_truly([block(80, 80, 120, 120)], Wedge { tip, aim: each(0..8) * 45, spread: 120 })
}

test "light reaches right up to a wall and the district's edge, and doesn't slip in at a corner" {
  (buildings, wedge) = ([block(80, 80, 120, 120)], Wedge { tip: at(10, 10), aim: 135, spread: 120 })
  for (x, y) in [(79.99, 100.0), (79.99, 79.99), (199.99, 20.0)] {
    expect reaches(buildings, wedge, Vector { x, y })
  }

  for (x, y) in [(80.01, 100.0), (100.0, 100.0), (150.0, 150.0), (200.01, 20.0), (5.0, 5.0)] {
    expect not reaches(buildings, wedge, Vector { x, y })
  }
}

test "only the wall that faces the lamp is lit" {
  beam = cast([block(80, 80, 120, 120)], Wedge { tip: at(100, 10), aim: 180, spread: 90 })
  expect beam.lit_walls.all(wall => wall.start.rounded().y == 80 and wall.end.rounded().y == 80)
  expect beam.lit_walls.sum(wall => wall.length()).round() == 40.0
}
