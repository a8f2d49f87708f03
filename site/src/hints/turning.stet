// Decides whether turning the lamps can win, with each left on its pole.
//
// Any two street stones that touch make a need, since a win has to light one of them. There are
// tens of thousands of those, but a few dozen settle the matter. So the search narrows the aims
// that are open to each lamp until the needs that it knows of are met, looks for two stones that
// are still dark, and adds them as one more.
import ../rules/darkness
import ../rules/district { wins }
import ../rules/geometry { Point }
import ../rules/paving { Stone, middle_of, neighbors, stone_count, touch }
import ../rules/plan { Plan }
import ../rules/rig { Rig }
import ../rules/wedge { Bearing, Wedge }
import ./aims { Aims }
import ./needs { Need, allows }

// Whether `turned` is `rig` with no change but to its aims. With `only`, just that lamp may turn.
pub spec fn is_turning(rig: Rig, turned: Rig, only: Size?) -> Bool {
  turned.mounts.size == rig.mounts.size and every lamp in 0..rig.mounts.size {
    turned.mounts[lamp]?.pole == rig.mounts[lamp]?.pole
      and (only is none or only == lamp or turned.mounts[lamp] == rig.mounts[lamp])
  }
}

pub spec fn can_win(plan: Plan, rig: Rig, only: Size?) -> Bool {
  any turned: Rig { is_turning(rig, turned, only) and wins(plan, turned) }
}

// A way to win by turning, which keeps a lamp's aim where it easily can.
pub fn to_win(plan: Plan, rig: Rig, only: Size? = none) -> Rig? {
  proved require plan.fits(rig)
  claim match result {
    some(turned) => is_turning(rig, turned, only) and wins(plan, turned)
    none => not can_win(plan, rig, only)
  }

  var known = List<Need>()
  search(plan, rig, open_aims(rig, only), edit known)
}

spec fn is_open_win(plan: Plan, rig: Rig, open: [Aims], turned: Rig) -> Bool {
  is_turning(rig, turned, none) and allows(open, turned) and wins(plan, turned)
}

fn search(plan: Plan, rig: Rig, take open: List<Aims>, edit known: List<Need>) -> Rig? {
  proved require plan.fits(rig) and open.size == rig.mounts.size
  proved require every need in known { is_needed(need, plan, rig) }
  claim every need in known { is_needed(need, plan, rig) }
  claim match result {
    some(turned) => is_open_win(plan, rig, old open, turned)
    none => every turned: Rig { not is_open_win(plan, rig, old open, turned) }
  }

  index = needs.hardest(known, open) else {
    turned = aimed_within(rig, open)
    (first, second) = dark_pair(plan, turned) else return turned
    known.push(need_of(plan, rig, first, second))
    known.size - 1
  }

  need = copy known[index]
  for lamp, aims in need.by_lamp {
    invariant every turned: Rig { allows(old open, turned) or not allows(open, turned) }

    // No win has been ruled out, and none has an earlier lamp meet this need.
    invariant every won: Rig {
      if is_open_win(plan, rig, old open, won) {
        allows(open, won) and every earlier in 0..lamp { not need.is_met_by_lamp(won, earlier) }
      }
    }

    if open[lamp].overlaps(aims) {
      var tried = copy open
      tried[lamp].keep_only(aims)
      if search(plan, rig, tried, edit known) is some(won) { return won }

      // It's no use this lamp's meeting the need, so the other lamps' tries leave that out.
      open[lamp].remove_all(aims)
    }
  }

  none
}

fn aimed_within(rig: Rig, open: [Aims]) -> Rig {
  proved require open.size == rig.mounts.size
  claim is_turning(rig, result, none) and allows(open, result)

  var turned = rig
  for lamp, mount in rig.mounts {
    if mount is some(hung) and not open[lamp].has(hung.aim) {
      turned.swivel(lamp, open[lamp].middle())
    }
  }

  turned
}

fn open_aims(rig: Rig, only: Size?) -> List<Aims> {
  claim result.size == rig.mounts.size and every lamp, aims in result {
    every aim: Bearing {
      aims.has(aim) == (only is none or only == lamp or rig.mounts[lamp]?.aim == aim)
    }
  }

  List.filled_by(rig.mounts.size, lamp => {
    var aims = if only is none or only == lamp { Aims.all() } else { Aims() }
    if rig.mounts[lamp] is some(mount) { aims.add(mount.aim) }
    aims
  })
}

// Steps of this many stones land far apart, and reach them all, since 581 of them make a step of 1.
const stride = 3821

// Two dark stones that touch. Looking all over soon finds some, and they tell the search the most.
pub fn dark_pair(plan: Plan, rig: Rig) -> (Stone, Stone)? {
  claim match result {
    some((first, second)) => touch(first, second)
      and plan.is_dark(rig, middle_of(first))
      and plan.is_dark(rig, middle_of(second))
    none => every stone: Stone { not darkness.prevents_win(plan, rig, stone) }
  }

  for step in 0..stone_count {
    invariant every stone: Stone {
      stone * 581 % stone_count >= step or not darkness.prevents_win(plan, rig, stone)
    }

    stone = step * stride % stone_count
    if not plan.is_dark(rig, middle_of(stone)) { continue }
    other = neighbors(stone).first_where(near => plan.is_dark(rig, middle_of(near))) else continue
    return (stone, other)
  }

  none
}

// Whether every turning that wins meets the need.
spec fn is_needed(need: Need, plan: Plan, rig: Rig) -> Bool {
  need.by_lamp.size == rig.mounts.size and every turned: Rig {
    if is_turning(rig, turned, none) and wins(plan, turned) { need.is_met_by(turned) }
  }
}

fn need_of(plan: Plan, rig: Rig, first: Stone, second: Stone) -> Need {
  proved require plan.fits(rig) and touch(first, second)
  proved require plan.is_street(middle_of(first))
  proved require plan.is_street(middle_of(second))
  claim is_needed(result, plan, rig)

  by_lamp = List.filled_by(plan.lamps.size, lamp => aims_that_light(plan, rig, lamp, [
    middle_of(first),
    middle_of(second),
  ]))
  need = Need { by_lamp }
  prove every turned: Rig {
    if is_turning(rig, turned, none) and wins(plan, turned) { need.is_met_by(turned) }
  } by {
    prove not darkness.prevents_win(plan, turned, first)
  }

  need
}

// Every aim is put to the very test that the rules use, so no rounding can miss one.
fn aims_that_light(plan: Plan, rig: Rig, lamp: Size, points: [Point]) -> Aims {
  claim every point in points {
    every aim: Bearing {
      if plan.wedge_of(rig, lamp) is some(wedge) and plan.is_clear(wedge.tip, point) {
        result.has(aim) or not Wedge { ..wedge, aim }.contains(point)
      }
    }
  }

  var aims = Aims()
  wedge = plan.wedge_of(rig, lamp) else return aims
  for point in points {
    if not plan.is_clear(wedge.tip, point) { continue }
    for aim in 0..360 {
      if (Wedge { ..wedge, aim }).contains(point) { aims.add(aim) }
    }
  }

  aims
}
