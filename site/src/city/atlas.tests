import ../play/bench { Bench }
import ../rules/paving
import ../rules/samples { at }
import ../rules/wedge
import ../shapes/beam
import ../testing/cases
import ./planner
import ./suburbs

test "every district can be won by an unsteady hand" {
  planner.expect_playable(districts[each(0..12)])
}

test "the solutions light every whole meter, but for a speck in Crooked Lane and one in Six Ways" {
  set_time_limit(2m)
  number = each(0..12)
  points = List.filled_by(201 * 201, i => at(i % 201, i / 201))
  dark = points.filter(point => districts[number].plan.is_dark(districts[number].solution, point))
  expect dark == (match number {
    5 => [at(174, 200)]
    8 => [at(150, 173)]
    else => []
  })
}

test "every lamp is needed in its district's solution" {
  expect suburbs.needs_every_lamp(districts[each(0..12)])
}

test "from every pole, the drawn light is the light that the rules count" {
  set_time_limit(2m)
  plan = districts[each(0..12)].plan
  for tip in plan.poles {
    for aim in [0, 120, 240] {
      beam.expect_drawn_truly(plan.buildings, wedge.Wedge { tip, aim, spread: 120 })
    }
  }
}

test "no district is won just by hanging its lamps on the right poles" {
  district = districts[each(0..12)]
  var bench = Bench(district.plan)
  for mount in district.solution.mounts { bench.use_pole(mount?.pole else panic("it's hung")) }
  expect not district.is_won_by(bench.rig)
}

// README.md's figure of 120 square meters comes from these lamps.
test "The Flatiron can be won with 30 dark stones, of which no two touch" {
  case = cases.case_of(6, ["J 19", "A 219", "F 49", "D 172"])
  dark = List
    .filled_by(paving.stone_count, stone => paving.Stone(stone))
    .filter(stone => case.district().plan.is_dark(case.rig, paving.middle_of(stone)))
  expect case.district().is_won_by(case.rig) and dark.size == 30
  expect not dark.any(stone => paving.neighbors(stone).any(other => dark.has(other)))
}
