import ../play/bench { Bench }
import ../shapes/beam
import ./planner
import ../rules/wedge

test "every district can be won by an unsteady hand" {
  planner.expect_playable(districts[each(0..12)])
}

test "every lamp is needed in its district's solution" {
  district = districts[each(0..12)]
  for lamp in 0..district.plan.lamps.size {
    var rig = district.solution
    rig.take_down(lamp)
    expect not district.is_won_by(rig)
  }
}

test "from every pole, the drawn light is the light that the rules count" {
  plan = districts[each(0..12)].plan
  for tip in plan.poles {
    for aim in [0, 120, 240] {
      beam.expect_drawn_truly(plan.buildings, wedge.Wedge { tip, aim, spread: 120 })
    }
  }
}

test "no district is won just by hanging its lamps on the right poles" {
  district = districts[each(0..12)]
  var bench = Bench(district.plan)
  for mount in district.solution.mounts { bench.use_pole(mount?.pole else panic("it's hung")) }
  expect not district.is_won_by(bench.rig)
}
