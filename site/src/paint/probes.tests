// Picks the points at which a picture is read, by the rules alone.
import ../rules/geometry { Point }
import ../rules/paving { middle_of, stone_count }
import ../rules/plan { Plan }
import ../rules/rig { Rig }
import ../rules/samples { rig_of }
import ../rules/wedge { Wedge }
import ../shapes/vector { Vector }

// How a point of the board looks. A dark stone that's forgiven is bare.
pub type Look = lit | dotted | bare | roof

// The middles of every third stone.
pub fn scattered() -> List<Point> { List.filled_by(stone_count / 3, i => middle_of(i * 3)) }

fn look_of(plan: Plan, rig: Rig, point: Point) -> Look {
  if not plan.is_street(point) { return :roof }
  if plan.is_lit(rig, point) { :lit } else { :dotted }
}

fn nearby(point: Point) -> List<Point> {
  steps = [(0.0, 0.0), (-2.0, -2.0), (2.0, -2.0), (2.0, 2.0), (-2.0, 2.0)]
  steps.map(((x, y)) => (Vector.of(point) + Vector { x, y }).rounded())
}

// Whether the ground has this look for two meters all round, so that no edge blurs the point.
pub fn is_plainly(plan: Plan, rig: Rig, point: Point, look: Look) -> Bool {
  nearby(point).all(near => look_of(plan, rig, near) == look)
}

// The first of the points that would be dark without this lamp.
pub fn lit_only_by(plan: Plan, rig: Rig, lamp: Size, points: [Point]) -> Point? {
  var without = rig
  without.take_down(lamp)
  points.first_where(
    point => is_plainly(plan, without, point, :dotted) and is_plainly(plan, rig, point, :lit)
  )
}

// The plan's first lamp, throwing `wedge`, lights one point, and faces another that's hidden.
pub data Shadow { wedge: Wedge, lit: Point, hidden: Point }

// Finds a shadow that's cast by this building and no other. One that's flat against the edge of the
// district may have none.
pub fn shadow_of(plan: Plan, index: Size) -> Shadow? {
  var without = copy plan
  without.buildings.remove(index)
  streets = scattered().filter(point => plan.is_street(point))
  for pole, tip in plan.poles {
    open = streets.filter(point => is_away_from_poles(plan, tip, point))
    for hidden in open {
      if not plan.buildings[index].blocks(tip, hidden) { continue }
      rig = rig_of(plan, [(pole, (Vector.of(hidden) - Vector.of(tip)).bearing())])
      if not is_plainly(plan, rig, hidden, :dotted) or not is_plainly(without, rig, hidden, :lit) {
        continue
      }

      lit = open.first_where(point => is_plainly(plan, rig, point, :lit)) else continue
      return Shadow { wedge: try plan.wedge_of(rig, 0), lit, hidden }
    }
  }

  none
}

fn is_away_from_poles(plan: Plan, tip: Point, point: Point) -> Bool {
  tip.squared_distance(point) > 20 * 20
    and plan.poles.all(pole => pole.squared_distance(point) > 7 * 7)
}

// A point for each mix of lamps that lights some stretch of street, clear of the poles and knobs.
pub fn one_in_each_mix(plan: Plan, rig: Rig) -> List<Point> {
  var found = Map<List<Bool>, Point>()
  for point in scattered() {
    if not plan.poles.all(pole => is_away_from_poles(plan, pole, point)) { continue }
    mix = lamps_on(plan, rig, point)
    if found.has(mix) or not mix.has(true) { continue }
    if nearby(point).all(near => lamps_on(plan, rig, near) == mix) { found[mix] = point }
  }

  found.values()
}

fn lamps_on(plan: Plan, rig: Rig, point: Point) -> List<Bool> {
  List.filled_by(plan.lamps.size, lamp => {
    plan.wedge_of(rig, lamp) is some(wedge)
      and wedge.contains(point)
      and plan.is_clear(wedge.tip, point)
  })
}
