import random
import ../city/atlas
import ../rules/district { District }
import ../testing/cases { case_of, muddled }

test "one lamp's turn wins Lamplighter's Row, and the other's can't" {
  case = cases.one_turn()
  turned = to_win(case.district().plan, case.rig, only: 1) else panic("it can win")
  expect turned.mounts[0] == case.rig.mounts[0] and 61 <= (turned.mounts[1]?.aim else 0) <= 71
  expect to_win(case.district().plan, case.rig, only: 0) is none
}

test "a win that leaves a forgiven stone dark is found" {
  case = cases.forgiven_stone()
  district = case.district()
  expect district.is_won_by(case_of(6, ["A 235", "F 85", "D 167", "J 47"]).rig)
  for lamp in 0..4 { expect to_win(district.plan, case.rig, only: lamp) is none }

  turned = to_win(district.plan, case.rig) else panic("it can win")
  expect district.is_won_by(turned) and District.checked("", district.plan, turned) is none
}

test "no turning wins from poles that leave only a little dark" {
  case = each(cases.trade(), cases.one_move(), cases.one_in_tray(), cases.two_moves())
  expect to_win(case.district().plan, case.rig) is none
}

// Tries each aim of one lamp. Only the patches that the other lamps leave can prevent a win.
fn winning_aims(plan: Plan, rig: Rig, lamp: Size) -> List<Bearing> {
  var without = rig
  without.take_down(lamp)
  dark = darkness.patches(plan, without).flat_map(patch => patch.stones)
  List.filled_by(360, aim => Bearing(aim)).filter(aim => {
    var turned = rig
    turned.swivel(lamp, aim)
    not dark.any(stone => {
      plan.is_dark(turned, middle_of(stone))
        and neighbors(stone).any(near => plan.is_dark(turned, middle_of(near)))
    })
  })
}

test "turning one lamp wins just when trying all of its aims does" {
  set_time_limit(2m)
  district = atlas.districts[each(0..12)]
  var rng = random.new(1)
  for moves in 1..=3 {
    rig = muddled(district, moves, edit rng)
    for lamp in 0..rig.mounts.size {
      aims = winning_aims(district.plan, rig, lamp)
      match to_win(district.plan, rig, only: lamp) {
        some(turned) => expect district.is_won_by(turned) and not aims.is_empty()
        none => expect aims.is_empty()
      }
    }
  }
}

test "on any two poles of Lamplighter's Row, turning wins just when trying every two aims does" {
  set_time_limit(3m)
  (first, second) = (each("A 0", "B 0", "C 0", "D 0"), each("A 0", "B 0", "C 0", "D 0"))
  (district, rig) = (atlas.districts[0], case_of(0, [first, second]).rig)
  can_be_won = List.filled_by(360, aim => Bearing(aim)).any(aim => {
    var turned = copy rig
    turned.swivel(0, aim)
    not winning_aims(district.plan, turned, 1).is_empty()
  })

  expect (to_win(district.plan, rig) is not none) == can_be_won
}
