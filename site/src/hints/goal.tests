import random
import ../city/atlas
import ../testing/cases { muddled }

fn poles_of(rig: Rig) -> List<Size?> { rig.mounts.map(mount => mount?.pole) }

// The lamps that the goal puts on new poles, each with that pole's letter.
fn moves(rig: Rig, goal: Rig) -> List<(Size, Char)> {
  var found = List<(Size, Char)>()
  for lamp, mount in goal.mounts {
    pole = mount?.pole else continue
    if rig.mounts[lamp]?.pole != pole { found.push((lamp, Char(u8(65 + pole)))) }
  }

  found
}

fn moves_for(case: cases.Case) -> List<(Size, Char)> {
  moves(case.rig, choose(case.district(), case.rig))
}

expect moves_for(cases.forgiven_stone()) == []
expect moves_for(cases.trade()) == [(1, 'B'), (3, 'I')]
expect moves_for(cases.one_move()) == [(2, 'F')]
expect moves_for(cases.one_in_tray()) == [(2, 'F')]
expect moves_for(cases.two_moves()).size == 2
expect moves_for(cases.all_in_tray()).size == 7

// Each way to hang one lamp on an empty pole, or to have two hung lamps trade poles, written
// without the code's list of them.
fn after_one_change(plan: Plan, rig: Rig) -> List<List<Size?>> {
  var found = List<List<Size?>>()
  for lamp, from in poles_of(rig) {
    for pole in 0..plan.poles.size {
      var poles = poles_of(rig)
      match poles.find(pole) {
        none => poles[lamp] = pole
        some(holder) => if from is not none { poles.swap(lamp, holder) }
      }

      found.push(poles)
    }
  }

  found
}

fn can_win_from(district: District, poles: [Size?]) -> Bool {
  var rig = Rig(poles.size)
  for lamp, pole in poles { rig.hang(lamp, Mount { pole: pole else continue, aim: 0 }) }
  district.plan.fits(rig) and turning.to_win(district.plan, rig) is not none
}

// The checked lighting needs a lamp moved to each of its poles that hasn't one of the right angle.
fn fewest_moves(district: District, rig: Rig) -> Size {
  var count = 0
  for lamp, pole in poles_of(district.solution) {
    holder = rig.lamp_on(pole else continue)
    if holder.map(it => district.plan.lamps[it]) != district.plan.lamps[lamp] { count += 1 }
  }

  count
}

test "the goal is one change away if any such can win, or else no farther than the checked one" {
  set_time_limit(3m)
  district = atlas.districts[each(0..12)]
  var rng = random.new(2)
  for careless_moves in 1..=8 {
    rig = muddled(district, careless_moves, edit rng)
    goal = choose(district, rig)
    expect district.is_won_by(goal)

    near = after_one_change(district.plan, rig)
    if can_win_from(district, poles_of(rig)) {
      expect poles_of(goal) == poles_of(rig)
    } else if near.any(poles => can_win_from(district, poles)) {
      expect near.has(poles_of(goal))
    } else {
      expect moves(rig, goal).size <= fewest_moves(district, rig)
    }
  }
}

fn angles_on_poles(plan: Plan, poles: [Size?]) -> List<Int?> {
  List.filled_by(plan.poles.size, pole => poles.find(pole).map(lamp => Int(plan.lamps[lamp])))
}

test "every change that could alter the light is tried" (seed: u8, careless_moves: u8) {
  var rng = random.new(seed)
  district = atlas.districts[rng.below(12)]
  rig = muddled(district, careless_moves, edit rng)
  tried = changes_of_poles(district.plan, rig).map(poles_of)
  allowed = after_one_change(district.plan, rig).filter(poles => {
    angles_on_poles(district.plan, poles) != angles_on_poles(district.plan, poles_of(rig))
  })

  expect tried.all(poles => allowed.has(poles)) and allowed.all(poles => tried.has(poles))
}

test "lamps of equal angle stand in for each other, wherever they are" (seed: u8, moved: u8) {
  var rng = random.new(seed)
  district = atlas.districts[rng.below(12)]
  rig = muddled(district, moved, edit rng)
  expect moves(rig, checked_lighting_near(district, rig)).size == fewest_moves(district, rig)
}
