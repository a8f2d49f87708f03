// A district as plain numbers, before anyone has checked it.
import json { Json }
import ../rules/district { District }
import ../rules/geometry { Building, Coordinate, Point }
import ../rules/plan { Plan }
import ../rules/rig { Mount, Rig }
import ../rules/wedge { Bearing, Spread }

pub type Spot = (Coordinate, Coordinate)

// One of the district's lamps, with the place where it's meant to light its share of the streets.
pub data Lamp { spread: Spread, pole: Size, aim: Bearing }
pub Lamp is Json

pub data Draft { name: Text, buildings: List<List<Spot>>, poles: List<Spot>, lamps: List<Lamp> }
pub Draft is Json

fn points(spots: [Spot]) -> List<Point> { spots.map(((x, y)) => Point { x, y }) }

// Returns none if a building isn't convex, or the lamps don't light every street.
pub fn Draft.checked(self) -> District? {
  if @lamps.is_empty() { return none }
  var buildings = List<Building>()
  for corners in @buildings { buildings.push(try Building.of(points(corners))) }

  var solution = Rig(@lamps.size)
  for number, lamp in @lamps {
    solution.hang(number, Mount { pole: lamp.pole, aim: lamp.aim })
  }

  plan = Plan { buildings, poles: points(@poles), lamps: @lamps.map(lamp => lamp.spread) }
  District.checked(@name, plan, solution)
}
