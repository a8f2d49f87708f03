import ../rules/district { District }
import ../rules/samples { block }

fn order_of(lamp_count: Size) -> Order {
  Order { name: "Test", lamp_count, pole_count: 8, steps: 60 }
}

// Expects a district to be kind to a hand: its poles are apart and in the open, and it's still won
// when its lamps are turned two degrees either way from the solution.
pub fn expect_playable(district: District) {
  plan = district.plan
  for i, pole in plan.poles {
    expect plan.is_street(pole) and 4 <= pole.x <= 196 and 4 <= pole.y <= 196
    expect plan.poles[..i].all(other => other.squared_distance(pole) >= 24 * 24)
  }

  for (even, odd) in [(2, 2), (-2, -2), (2, -2), (-2, 2)] {
    var rig = district.solution
    for lamp, mount in district.solution.mounts {
      aim = mount?.aim else panic("a solution uses every lamp")
      rig.swivel(lamp, wedge.bearing(aim + (if lamp % 2 == 0 { even } else { odd })))
    }

    expect district.is_won_by(rig)
  }
}

test "a ring of streets gets four narrow lamps, which light it with room to spare" {
  var rng = random.new(each(1, 2, 3))
  draft = propose([block(40, 40, 160, 160)], order_of(4), edit rng) else panic("no lighting")
  district = draft.checked() else panic("the lighting was wrong")
  expect district.plan.poles.size == 8 and district.plan.lamps.size == 4
  expect district.plan.lamps.sum() <= 4 * 70
  expect_playable(district)
}

test "nothing is proposed when there are too few lamps, or no room for poles" {
  var rng = random.new(1)
  expect propose([block(40, 40, 160, 160)], order_of(1), edit rng) is none
  expect propose([block(0, 0, 200, 200)], order_of(4), edit rng) is none
}
