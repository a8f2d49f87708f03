// Decides whether turning the lamps can win, with each left on its pole.
//
// Any two street stones that touch make a need, since a win has to light one of them. There are
// tens of thousands of those, but a few dozen settle the matter. So the search meets the needs that
// it knows of, looks for two stones that are still dark, and adds them as one more.
import ../rules/darkness
import ../rules/district { wins }
import ../rules/geometry { Point }
import ../rules/paving { Stone, middle_of, neighbors, stone_count, touch }
import ../rules/plan { Plan }
import ../rules/rig { Rig }
import ../rules/wedge { Bearing, Wedge }
import ./aims { Aims }
import ./needs { Need }

// Whether `turned` is `rig` with no change but to its aims. With `only`, just that lamp may turn.
pub spec fn is_turning(rig: Rig, turned: Rig, only: Size?) -> Bool {
  turned.mounts.size == rig.mounts.size and every lamp in 0..rig.mounts.size {
    turned.mounts[lamp]?.pole == rig.mounts[lamp]?.pole
      and (only is none or only == lamp or turned.mounts[lamp] == rig.mounts[lamp])
  }
}

pub spec fn can_win(plan: Plan, rig: Rig, only: Size?) -> Bool {
  any turned: Rig { is_turning(rig, turned, only) and wins(plan, turned) }
}

// A way to win by turning, which keeps a lamp's aim where it easily can.
pub fn to_win(plan: Plan, rig: Rig, only: Size? = none) -> Rig? {
  proved require plan.fits(rig)
  claim match result {
    some(turned) => is_turning(rig, turned, only) and wins(plan, turned)
    none => not can_win(plan, rig, only)
  }

  open = open_aims(rig, only)
  var known = List<Need>(), turned = rig
  while dark_pair(plan, turned) is some((first, second)) {
    invariant is_turning(rig, turned, only)
    invariant every need in known { is_needed(need, plan, rig) }

    known.push(need_of(plan, rig, first, second))
    prove every won: Rig {
      if is_turning(rig, won, only) and wins(plan, won) { needs.is_answer(known, open, won) }
    } by {
      prove is_turning(rig, won, none) and needs.allows(open, won)
    }

    left = try needs.narrow(known, copy open)
    for lamp, mount in rig.mounts {
      invariant is_turning(rig, turned, only)

      aim = mount?.aim else continue
      turned.swivel(lamp, if left[lamp].has(aim) { aim } else { left[lamp].middle() })
    }
  }

  turned
}

fn open_aims(rig: Rig, only: Size?) -> List<Aims> {
  claim result.size == rig.mounts.size and every lamp, aims in result {
    every aim: Bearing {
      aims.has(aim) == (only is none or only == lamp or rig.mounts[lamp]?.aim == aim)
    }
  }

  List.filled_by(rig.mounts.size, lamp => {
    var aims = if only is none or only == lamp { Aims.all() } else { Aims() }
    if rig.mounts[lamp] is some(mount) { aims.add(mount.aim) }
    aims
  })
}

// Steps of this many stones land far apart, and reach them all, since 581 of them make a step of 1.
const stride = 3821

// Two dark stones that touch. Looking all over soon finds some, and they tell the search the most.
pub fn dark_pair(plan: Plan, rig: Rig) -> (Stone, Stone)? {
  claim match result {
    some((first, second)) => touch(first, second)
      and plan.is_dark(rig, middle_of(first))
      and plan.is_dark(rig, middle_of(second))
    none => every stone: Stone { not darkness.prevents_win(plan, rig, stone) }
  }

  for step in 0..stone_count {
    invariant every stone: Stone {
      stone * 581 % stone_count >= step or not darkness.prevents_win(plan, rig, stone)
    }

    stone = step * stride % stone_count
    if not plan.is_dark(rig, middle_of(stone)) { continue }
    other = neighbors(stone).first_where(near => plan.is_dark(rig, middle_of(near))) else continue
    return (stone, other)
  }

  none
}

// Whether every turning that wins meets the need.
spec fn is_needed(need: Need, plan: Plan, rig: Rig) -> Bool {
  need.by_lamp.size == rig.mounts.size and every turned: Rig {
    if is_turning(rig, turned, none) and wins(plan, turned) { need.is_met_by(turned) }
  }
}

fn need_of(plan: Plan, rig: Rig, first: Stone, second: Stone) -> Need {
  proved require plan.fits(rig) and touch(first, second)
  proved require plan.is_street(middle_of(first))
  proved require plan.is_street(middle_of(second))
  claim is_needed(result, plan, rig)

  by_lamp = List.filled_by(plan.lamps.size, lamp => aims_that_light(plan, rig, lamp, [
    middle_of(first),
    middle_of(second),
  ]))
  need = Need { by_lamp }
  prove every turned: Rig {
    if is_turning(rig, turned, none) and wins(plan, turned) { need.is_met_by(turned) }
  } by {
    prove not darkness.prevents_win(plan, turned, first)
    prove plan.is_lit(turned, middle_of(first)) or plan.is_lit(turned, middle_of(second))
  }

  need
}

// Every aim is put to the very test that the rules use, so no rounding can miss one.
fn aims_that_light(plan: Plan, rig: Rig, lamp: Size, points: [Point]) -> Aims {
  claim every point in points {
    every aim: Bearing {
      if plan.wedge_of(rig, lamp) is some(wedge) and plan.is_clear(wedge.tip, point) {
        result.has(aim) or not Wedge { ..wedge, aim }.contains(point)
      }
    }
  }

  var aims = Aims()
  wedge = plan.wedge_of(rig, lamp) else return aims
  for point in points {
    if not plan.is_clear(wedge.tip, point) { continue }
    for aim in 0..360 {
      if (Wedge { ..wedge, aim }).contains(point) { aims.add(aim) }
    }
  }

  aims
}
