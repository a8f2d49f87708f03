// Finds what's still dark, and so decides whether a district is won.
//
// One dark stone by itself is forgiven. Two or more that touch are a patch, and a patch prevents a
// win.
import ./paving { Stone, middle_of, neighbors, stone_count, touch }
import ./plan { Plan }
import ./rig { Rig }
import ./ring { Ring }

pub data Patch { stones: List<Stone>, ring: Ring }

pub spec fn prevents_win(plan: Plan, rig: Rig, stone: Stone) -> Bool {
  plan.is_dark(rig, middle_of(stone))
    and any other: Stone { touch(stone, other) and plan.is_dark(rig, middle_of(other)) }
}

// The rig wins when this is empty.
pub fn patches(plan: Plan, rig: Rig) -> List<Patch> {
  // Whatever prevents a win is pointed out, and nothing else is.
  claim every stone: Stone {
    prevents_win(plan, rig, stone) == result.any(patch => patch.stones.has(stone))
  }

  claim every patch in result { patch.stones.any(stone => patch.ring.encloses(stone)) }
  claim never panics
  claim terminates

  groups = group_touching(stones_that_prevent_win(plan, rig))
  groups.map(stones => Patch { stones, ring: ring.around(stones) })
}

fn stones_that_prevent_win(plan: Plan, rig: Rig) -> List<Stone> {
  claim every stone: Stone { result.has(stone) == prevents_win(plan, rig, stone) }

  is_dark = List.filled_by(stone_count, stone => plan.is_dark(rig, middle_of(stone)))
  var found = List<Stone>()
  for stone in 0..stone_count {
    if is_dark[stone] and neighbors(stone).any(other => is_dark[other]) { found.push(stone) }
  }

  found
}

// The labels only suggest which stones belong together. No stone is lost, whatever they say.
fn group_touching(stones: [Stone]) -> List<List<Stone>> {
  claim every stone: Stone { stones.has(stone) == result.any(group => group.has(stone)) }
  claim every group in result { not group.is_empty() }

  labels = label_touching(stones)
  var groups = Map<Stone?, List<Stone>>()
  for stone in stones { groups.get_or_insert(labels[stone], []).push(stone) }
  groups.values()
}

// Labels each of the stones with the first one that it's joined to, by any chain of the others.
fn label_touching(stones: [Stone]) -> List<Stone?> {
  var labels: List<Stone?> = List.filled(stone_count, none)
  var is_waiting = List.filled(stone_count, false)
  for stone in stones { is_waiting[stone] = true }
  for first in stones {
    var reached: List<Stone> = [first]
    while reached.pop() is some(stone) {
      decreases (is_waiting.count(waits => waits), reached.size)

      if not is_waiting[stone] { continue }
      is_waiting[stone] = false
      labels[stone] = first
      reached.extend(neighbors(stone))
    }
  }

  labels
}

pub fn street_stone_count(plan: Plan) -> Size {
  var count = 0
  for stone in 0..stone_count {
    if plan.is_street(middle_of(stone)) { count += 1 }
  }

  count
}

// This rounds down, so that it never says 100 while there's a patch left.
pub fn percent_lit(street_stones: Size, dark: [Patch]) -> Int {
  claim if dark.any(patch => not patch.stones.is_empty()) { result < 100 }
  claim if dark.is_empty() { result == 100 }

  100 - (100 * dark.sum(patch => Int(patch.stones.size))).ceil_div(max(street_stones, 1))
}
