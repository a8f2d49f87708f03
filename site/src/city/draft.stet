// A district as plain numbers, before anyone has checked it.
import json { Json }
import ../rules/district { District }
import ../rules/geometry { Building, Coordinate, Point }
import ../rules/plan { Plan }
import ../rules/rig { Mount, Rig }
import ../rules/wedge { Bearing, Spread }

pub type Spot = (Coordinate, Coordinate)

// One of the district's lamps, with the place where it's meant to light its share of the streets.
pub data Lamp { spread: Spread, pole: Size, aim: Bearing }
pub Lamp is Json

pub data Draft { name: Text, buildings: List<List<Spot>>, poles: List<Spot>, lamps: List<Lamp> }
pub Draft is Json

fn points(spots: [Spot]) -> List<Point> { spots.map(((x, y)) => Point { x, y }) }

// Returns none if some corners make no building, or the plan fails a district's check.
pub fn Draft.checked(self) -> District? {
  // What's checked and offered is the whole draft, with no building, pole or lamp left out.
  claim if result is some(district) {
    district.plan.buildings.size == @buildings.size
      and every i, corners in @buildings { district.plan.buildings[i].corners() == points(corners) }
      and district.plan.poles == points(@poles)
      and district.plan.lamps == @lamps.map(lamp => lamp.spread)
  }

  if @lamps.is_empty() { return none }
  var buildings = List<Building>()
  for corners in @buildings { buildings.push(try Building.of(points(corners))) }

  var solution = Rig(@lamps.size)
  for number, lamp in @lamps {
    solution.hang(number, Mount { pole: lamp.pole, aim: lamp.aim })
  }

  plan = Plan { buildings, poles: points(@poles), lamps: @lamps.map(lamp => lamp.spread) }
  District.checked(@name, plan, solution)
}
