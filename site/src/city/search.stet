// Looks for a way to light every street with a given set of lamps.
//
// Each step lifts one lamp, and puts it back wherever it lights the most of what's then dark. A
// stone counts for more the longer it has stayed dark, which shakes the search out of dead ends.
// Nothing here is trusted, since a district is checked afterward.
import random { Rng }
import ../rules/wedge { Bearing, Spread }
import ./sites { Site }

// The search treats a lamp as this much narrower on each side, so that a player's aim can be a few
// degrees off.
pub const leeway = 3

// `start` is the first bearing that the lamp lights, leaving out its leeway.
pub data Placement { spread: Spread, site: Size, start: Bearing }

fn Placement.width(self) -> Int { @spread - 2 * leeway }

pub fn Placement.aim(self) -> Bearing { wedge.bearing(@start + @width() / 2) }

// Each list has an entry for each street stone.
type Tally { lamps_on: List<Int>, weights: List<Int> }

// Starts from `guess`, and returns none if the streets aren't all lit within that many steps.
pub fn light_all(
  sites: [Site],
  guess: [Placement],
  steps: Size,
  edit rng: Rng,
) -> List<Placement>? {
  stone_count = (try sites.first()).bearings.size
  var tally = Tally { lamps_on: List.filled(stone_count, 0), weights: List.filled(stone_count, 1) }
  var lamps = guess.list()
  for lamp in lamps { tally.count(sites, lamp, 1) }

  for _ in 0..steps {
    lifted = lamps.swap_remove(rng.below(lamps.size))
    tally.count(sites, lifted, -1)
    placed = try tally.best_place(sites, lifted, lamps)
    tally.count(sites, placed, 1)
    lamps.push(placed)

    dark = tally.dark_stones()
    if dark.is_empty() { return lamps }
    for stone in dark { tally.weights[stone] += 1 + tally.weights[stone] / 8 }
    tally.keep_weights_small()
  }

  none
}

fn Tally.count(edit self, sites: [Site], lamp: Placement, change: Int) {
  for stone, seen in sites[lamp.site].bearings {
    if seen is some(bearing) and (bearing - lamp.start + 360) % 360 < lamp.width() {
      @lamps_on[stone] += change
    }
  }
}

fn Tally.dark_stones(self) -> List<Size> {
  var dark = List<Size>()
  for stone, lamps in @lamps_on {
    if lamps == 0 { dark.push(stone) }
  }

  dark
}

// This also lets old trouble be forgotten.
fn Tally.keep_weights_small(edit self) {
  if @weights.all(weight => weight < 2000) { return }
  for edit weight in @weights { weight = 1 + weight / 4 }
}

fn Tally.best_place(self, sites: [Site], lamp: Placement, others: [Placement]) -> Placement? {
  dark = @dark_stones()
  var best: Placement? = none, most = -1
  for index, site in sites {
    if others.any(other => other.site == index) { continue }
    var by_bearing = List.filled(360, 0)
    for stone in dark {
      if site.bearings[stone] is some(bearing) { by_bearing[bearing] += @weights[stone] }
    }

    (start, weight) = heaviest_run(by_bearing, lamp.width())
    if weight > most {
      (best, most) = (Placement { spread: lamp.spread, site: index, start }, weight)
    }
  }

  best
}

// The run of that many bearings that has the most weight, as its start and its weight.
fn heaviest_run(by_bearing: [Int], width: Int) -> (Bearing, Int) {
  var weight = by_bearing[..width].sum(), best: (Bearing, Int) = (0, -1)
  for start in 0..360 {
    if weight > best.1 { best = (start, weight) }
    weight += by_bearing[(start + width) % 360] - by_bearing[start]
  }

  best
}
