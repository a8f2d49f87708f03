// Chooses the winning lighting that hints lead to, as near as it can to the lamps as they stand.
import ../rules/district { District, more_light_wins, wins }
import ../rules/plan { Plan }
import ../rules/rig { Mount, Rig }
import ./turning { can_win, is_turning }

pub fn choose(district: District, rig: Rig) -> Rig {
  proved require district.plan.fits(rig)
  claim wins(district.plan, result)
  claim is_turning(rig, result, none) == can_win(district.plan, rig, none)
  claim if any lamp in 0..rig.mounts.size { can_win(district.plan, rig, lamp) } {
    any lamp in 0..rig.mounts.size { is_turning(rig, result, lamp) }
  }

  for lamp in 0..rig.mounts.size {
    if turning.to_win(district.plan, rig, only: lamp) is some(goal) { return goal }
  }

  if turning.to_win(district.plan, rig) is some(goal) { return goal }
  for changed in changes_of_poles(district.plan, rig) {
    if turning.to_win(district.plan, changed) is some(goal) { return goal }
  }

  checked_lighting_near(district, rig)
}

// Each way to hang one lamp on an empty pole, or to have two trade poles.
fn changes_of_poles(plan: Plan, rig: Rig) -> List<Rig> {
  proved require plan.fits(rig)
  claim every changed in result { plan.fits(changed) }

  var found = List<Rig>()
  for lamp, mount in rig.mounts {
    for pole in 0..plan.poles.size {
      // A trade takes two hung lamps, and is listed once, for the wider of them. Lamps of equal
      // angle would gain nothing by it.
      if rig.lamp_on(pole) is some(holder) {
        if mount is none or plan.lamps[holder] >= plan.lamps[lamp] { continue }
      }

      var changed = rig
      changed.hang(lamp, Mount { pole, aim: mount?.aim else 0 })
      found.push(changed)
    }
  }

  found
}

// The district's own lighting, in which a lamp keeps its pole if one of its angle belongs there.
fn checked_lighting_near(district: District, rig: Rig) -> Rig {
  proved require district.plan.fits(rig)
  claim wins(district.plan, result)

  var goal = district.solution
  for lamp, mount in rig.mounts {
    twin = goal.lamp_on(mount?.pole else continue) else continue
    if district.plan.lamps[twin] == district.plan.lamps[lamp] {
      goal = standing_in(district.plan, goal, lamp, twin)
    }
  }

  goal
}

// Two lamps of equal angle throw the same light, whichever has which place.
fn standing_in(plan: Plan, goal: Rig, lamp: Size, twin: Size) -> Rig {
  proved require wins(plan, goal) and lamp < goal.mounts.size and twin < goal.mounts.size
  proved require plan.lamps[twin] == plan.lamps[lamp]
  claim wins(plan, result)

  var traded = copy goal
  traded.hang(lamp, goal.mounts[twin] else panic("the twin is on a pole"))
  proof more_light_wins(plan, goal, traded)
  traded
}
