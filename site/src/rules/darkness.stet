// Finds what's still dark, and so decides whether a district is won.
//
// One dark stone by itself is forgiven. Two or more that touch are a patch, and a patch prevents a
// win.
import ./paving { Stone, middle_of, neighbors, stone_count, touch }
import ./plan { Plan }
import ./rig { Rig }
import ./ring { Ring }

pub data Patch { stones: List<Stone>, ring: Ring }

pub spec fn prevents_win(plan: Plan, rig: Rig, stone: Stone) -> Bool {
  plan.is_dark(rig, middle_of(stone))
    and any other: Stone { touch(stone, other) and plan.is_dark(rig, middle_of(other)) }
}

// Each stone touches one that comes before it, so a chain of them leads back to the first.
pub spec fn is_in_one_piece(stones: [Stone]) -> Bool {
  not stones.is_empty() and every i in 1..stones.size {
    any j in 0..i { touch(stones[j], stones[i]) }
  }
}

pub spec fn are_apart(first: [Stone], second: [Stone]) -> Bool {
  every a in first {
    every b in second { a != b and not touch(a, b) }
  }
}

// The rig wins when this is empty.
pub fn patches(plan: Plan, rig: Rig) -> List<Patch> {
  // Whatever prevents a win is pointed out, and nothing else is.
  claim every stone: Stone {
    prevents_win(plan, rig, stone) == result.any(patch => patch.stones.has(stone))
  }

  // Separate patches never share a ring, and one patch is never counted or ringed as two.
  claim every patch in result { is_in_one_piece(patch.stones) }
  claim every i, patch in result {
    every j in 0..i { are_apart(result[j].stones, patch.stones) }
  }

  claim every patch in result { patch.ring.points_out(patch.stones) }
  claim never panics
  claim terminates

  groups = group_touching(stones_that_prevent_win(plan, rig))
  groups.map(stones => Patch { stones, ring: ring.around(stones) })
}

fn stones_that_prevent_win(plan: Plan, rig: Rig) -> List<Stone> {
  claim every stone: Stone { result.has(stone) == prevents_win(plan, rig, stone) }

  is_dark = List.filled_by(stone_count, stone => plan.is_dark(rig, middle_of(stone)))
  var found = List<Stone>()
  for stone in 0..stone_count {
    if is_dark[stone] and neighbors(stone).any(other => is_dark[other]) { found.push(stone) }
  }

  found
}

fn group_touching(stones: [Stone]) -> List<List<Stone>> {
  claim every stone: Stone { stones.has(stone) == result.any(group => group.has(stone)) }
  claim every group in result { is_in_one_piece(group) }
  claim every i, group in result {
    every j in 0..i { are_apart(result[j], group) }
  }

  var is_waiting = List.filled(stone_count, false)
  for stone in stones { is_waiting[stone] = true }

  var groups = List<List<Stone>>()
  for first in stones {
    invariant every stone: Stone {
      stones.has(stone) == (is_waiting[stone] or groups.any(group => group.has(stone)))
    }

    invariant every group in groups { is_in_one_piece(group) and is_cut_off(group, is_waiting) }
    invariant every i, group in groups {
      every j in 0..i { are_apart(groups[j], group) }
    }

    if is_waiting[first] { groups.push(take_piece(first, edit is_waiting)) }
  }

  groups
}

// Whether none of these stones is still waiting, and nor is any that touches one of them.
spec fn is_cut_off(stones: [Stone], is_waiting: [Bool]) -> Bool {
  every stone in stones {
    every other: Stone {
      if other == stone or touch(stone, other) { is_waiting.get(other) == false }
    }
  }
}

// Takes `first` from the stones that are waiting, along with all that a chain of them joins to it.
fn take_piece(first: Stone, edit is_waiting: List<Bool>) -> List<Stone> {
  require is_waiting.size == stone_count and is_waiting[first]
  claim is_waiting.size == stone_count
  claim every stone: Stone {
    (old is_waiting)[stone] == (is_waiting[stone] or result.has(stone))
  }

  claim result.has(first) and is_in_one_piece(result) and is_cut_off(result, is_waiting)

  var piece: List<Stone> = [first], done = 0
  is_waiting[first] = false
  while done < piece.size {
    decreases is_waiting.count(waits => waits) + piece.size - done
    invariant every stone: Stone {
      (old is_waiting)[stone] == (is_waiting[stone] or piece.has(stone))
    }

    invariant every stone in piece { not is_waiting[stone] }

    // The stones that are done have had all of their neighbors taken.
    invariant is_in_one_piece(piece) and is_cut_off(piece[..done], is_waiting)

    spec (before, waiting_before) = (piece, is_waiting)
    around = neighbors(piece[done])
    for at, other in around {
      invariant is_waiting.count(waits => waits) + piece.size
        == waiting_before.count(waits => waits) + before.size

      invariant every stone: Stone { waiting_before[stone] or not is_waiting[stone] }
      invariant every stone in around[..at] { not is_waiting[stone] }
      invariant is_in_one_piece(piece)

      if not is_waiting[other] { continue }
      is_waiting[other] = false
      piece.push(other)
    }

    done += 1
  }

  piece
}

pub fn street_stone_count(plan: Plan) -> Size {
  var count = 0
  for stone in 0..stone_count {
    if plan.is_street(middle_of(stone)) { count += 1 }
  }

  count
}

// This rounds down, so that it never says 100 while there's a patch left.
pub fn percent_lit(street_stones: Size, dark: [Patch]) -> Int {
  claim if dark.any(patch => not patch.stones.is_empty()) { result < 100 }
  claim if dark.is_empty() { result == 100 }

  100 - (100 * dark.sum(patch => Int(patch.stones.size))).ceil_div(max(street_stones, 1))
}
