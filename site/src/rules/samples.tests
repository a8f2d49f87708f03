// Small plans for the tests of the rules.
import ./geometry { Building, Coordinate, Point }
import ./plan { Plan }
import ./rig { Mount, Rig }
import ./wedge { Bearing }

pub fn at(x: Coordinate, y: Coordinate) -> Point { Point { x, y } }

pub fn block(west: Coordinate, north: Coordinate, east: Coordinate, south: Coordinate) -> Building {
  corners = [at(west, north), at(east, north), at(east, south), at(west, south)]
  Building.of(corners) else panic("a rectangle is convex")
}

// An open square with one block in the middle, and a pole in its northwest and southeast corners.
pub fn courtyard() -> Plan {
  Plan {
    buildings: [block(80, 80, 120, 120)],
    poles: [at(0, 0), at(200, 200), at(200, 0)],
    lamps: [90, 90, 30],
  }
}

// Each lamp in turn is given as its pole and its aim.
pub fn rig_of(plan: Plan, mounts: [(Size, Bearing)]) -> Rig {
  var rig = Rig(plan.lamps.size)
  for lamp, (pole, aim) in mounts { rig.hang(lamp, Mount { pole, aim }) }
  rig
}
