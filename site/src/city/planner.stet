// Turns a street plan into a puzzle, by choosing its poles and making its lamps as narrow as it
// can.
import random { Rng }
import ../rules/geometry { Building, Point }
import ../rules/plan { Plan }
import ../rules/wedge { Spread }
import ./draft { Draft, Lamp, Spot }
import ./search { Placement }
import ./sites { Site }

const widest = 90
const narrowest = 20

// `steps` limits each search, so more of them makes for narrower lamps, and takes longer.
pub data Order { name: Text, lamp_count: Size, pole_count: Size, steps: Size }

// Returns none if it finds no way to light the streets with that many lamps.
pub fn propose(buildings: [Building], order: Order, edit rng: Rng) -> Draft? {
  candidates = sites.choose(Plan { buildings, poles: [], lamps: [] }, edit rng)
  if candidates.size < order.pole_count { return none }

  guess = List.filled_by(order.lamp_count, site => Placement { spread: widest, site, start: 0 })
  wide = try search.light_all(candidates, guess, order.steps * 3, edit rng)
  lamps = narrowed(candidates, wide, order.steps, edit rng)
  poles = with_decoys(candidates, lamps, order.pole_count, edit rng)

  Draft {
    name: order.name,
    buildings: buildings.map(building => building.corners().map(spot)),
    poles: poles.map(spot),
    lamps: lamps.sorted_by(lamp => -lamp.spread).map(lamp => Lamp {
      spread: lamp.spread,
      pole: poles.find(candidates[lamp.site].point) else panic("every lamp's site has a pole"),
      aim: lamp.aim(),
    }),
  }
}

fn spot(point: Point) -> Spot { (point.x, point.y) }

// Takes ten degrees off one lamp after another, widest first, until no size of lamp can spare them.
fn narrowed(candidates: [Site], wide: [Placement], steps: Size, edit rng: Rng) -> List<Placement> {
  var lamps = wide.list(), stuck = Set<Spread>()
  while lamps.filter(lamp => can_narrow(lamp, stuck)).max_by(lamp => lamp.spread) is some(chosen) {
    slimmer = Placement { ..chosen, spread: chosen.spread - 10 }
    guess = lamps.map(lamp => if lamp == chosen { slimmer } else { lamp })
    match search.light_all(candidates, guess, steps, edit rng) {
      some(found) => lamps = found
      none => stuck.add(chosen.spread)
    }
  }

  lamps
}

fn can_narrow(lamp: Placement, stuck: Set<Spread>) -> Bool {
  lamp.spread > narrowest and not stuck.has(lamp.spread)
}

// The poles are put in reading order, so that their letters give nothing away.
fn with_decoys(candidates: [Site], lamps: [Placement], count: Size, edit rng: Rng) -> List<Point> {
  needed = lamps.map(lamp => candidates[lamp.site].point)
  others = candidates.map(site => site.point).filter(point => not needed.has(point))
  (needed + rng.sample(others, count - needed.size)).sorted_by(point => (point.y, point.x))
}
