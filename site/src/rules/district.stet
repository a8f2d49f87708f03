// A district is a plan that's known to have a full lighting. The page only ever offers a District,
// and the one way to make one is to have its lighting checked here.
import ./darkness
import ./paving { Stone, middle_of, neighbors, stone_count, touch }
import ./plan { Plan }
import ./rig { Rig }

pub type District { pub readonly name: Text, pub readonly plan: Plan, pub readonly solution: Rig }
  claim @plan.fits(@solution)
  claim every stone: Stone { not @plan.is_dark(@solution, middle_of(stone)) }
  // No two poles stand on one spot, which would be a way to put two lamps there.
  claim has_separate_poles(@plan)
  claim every pole in @plan.poles { @plan.is_street(pole) }
  claim has_street_to_light(@plan)

fn has_separate_poles(plan: Plan) -> Bool {
  claim result == every i, pole in plan.poles {
    every j in 0..i { plan.poles[j] != pole }
  }

  plan.poles.all(pole => plan.poles.count(other => other == pole) == 1)
}

// One stone by itself would be forgiven, so it takes two that touch.
fn has_street_to_light(plan: Plan) -> Bool {
  claim result == any stone: Stone {
    plan.is_street(middle_of(stone))
      and any other: Stone { touch(stone, other) and plan.is_street(middle_of(other)) }
  }

  for stone in 0..stone_count {
    if not plan.is_street(middle_of(stone)) { continue }
    if neighbors(stone).any(other => plan.is_street(middle_of(other))) { return true }
  }

  false
}

// Returns none unless `solution` lights every stone of every street. That's a little more than a
// player has to do.
pub fn District.checked(name: Str, plan: Plan, solution: Rig) -> District? {
  claim (result is none) == not is_sound(plan, solution)
  claim if result is some(district) { district.plan == plan and district.solution == solution }

  if not plan.fits(solution) or not has_separate_poles(plan) { return none }
  if not plan.poles.all(pole => plan.is_street(pole)) or not has_street_to_light(plan) {
    return none
  }

  for stone in 0..stone_count {
    if plan.is_dark(solution, middle_of(stone)) { return none }
  }

  District { name, plan, solution }
}

spec fn is_sound(plan: Plan, solution: Rig) -> Bool {
  plan.fits(solution)
    and has_separate_poles(plan)
    and plan.poles.all(pole => plan.is_street(pole))
    and has_street_to_light(plan)
    and every stone: Stone { not plan.is_dark(solution, middle_of(stone)) }
}

pub spec fn wins(plan: Plan, rig: Rig) -> Bool {
  plan.fits(rig) and every stone: Stone { not darkness.prevents_win(plan, rig, stone) }
}

pub fn District.is_won_by(self, rig: Rig) -> Bool {
  claim result == wins(@plan, rig)

  if not @plan.fits(rig) { return false }
  dark = darkness.patches(@plan, rig)

  // No patch is empty, so the first one has a stone that prevents the win.
  prove if dark.first() is some(patch) { darkness.prevents_win(@plan, rig, patch.stones[0]) }
  dark.is_empty()
}

// Nobody is ever set a district that can't be won.
pub proof fn can_be_won(district: District) { claim district.is_won_by(district.solution) }

// Nor is anyone set a district that's won before a lamp has been hung.
pub proof fn needs_a_lamp(district: District, rig: Rig) {
  claim if rig.mounts.all(mount => mount is none) { not district.is_won_by(rig) }
}

// Lamps that throw every wedge of a win also win, whichever lamp throws which.
pub proof fn more_light_wins(streets: Plan, won: Rig, other: Rig) {
  require wins(streets, won) and streets.fits(other)
  require every lamp in 0..won.mounts.size {
    won.mounts[lamp] is none or any stand_in in 0..other.mounts.size {
      streets.wedge_of(other, stand_in) == streets.wedge_of(won, lamp)
    }
  }

  claim wins(streets, other)
}
